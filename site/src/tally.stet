// The figures and the commentary around the picture.
import ./game { Game }
import ./loads { Load, ticks_per_second }
import ./long_harvest { losses_to_end }
import ./remarks
import ./session
import ./shared_harvest

pub view Commentary() {
  live remark = remarks.about(session.game)

  <p class="remark" role="status" data-tone={@remark.tone.name}>
    if session.phase == :playing { {@remark.words} }
    if session.phase == :studying { {still_to_come(session.game)} }
  </p>
}

// The picture can't show the loads that begin off its left edge.
fn still_to_come(game: Game) -> Text {
  waiting = game.wagons.filter(wagon => wagon.place().x < 0)
  kinds = [(Load.half, "hay wagon"), (Load.full, "wain")].filter_map(((load, name)) => {
    count = waiting.count(wagon => wagon.load == load)
    if count > 0 { count.with_noun(name, "{name}s") } else { none }
  })

  "Still in the fields: {kinds.join(" and ")}."
}

// The score and the losses leave out the evening on the screen until that's settled.
pub view Standing() {
  if session.outing is :long(number, evening) and session.phase != :choosing {
    harvest = shared_harvest.current else return
    <dl class="standing" aria-label="The long harvest">
      <div><dt>"Harvest"</dt><dd>{number}</dd></div>
      <div><dt>"Evening"</dt><dd>{evening}</dd></div>
      <div class="delivered"><dt>"Score"</dt><dd>{harvest.score}</dd></div>
      <div class="scattered">
        <dt>"Lost"</dt>
        <dd>
          if harvest.is_over() { {harvest.lost} } else { "{harvest.lost} of {losses_to_end}" }
        </dd>
      </div>
    </dl>
  }
}

pub view Bales() {
  live tally = session.game.tally()

  <dl class="figures bales" aria-label="Bales">
    <div class="traveling"><dt>"Traveling"</dt><dd>{@tally.traveling}</dd></div>
    <div class="delivered"><dt>"Delivered"</dt><dd>{@tally.delivered}</dd></div>
    <div class="scattered"><dt>"Scattered"</dt><dd>{@tally.scattered}</dd></div>
  </dl>
}

pub view Supplies() {
  live carts = session.game.wagons.count(wagon => not wagon.is_loaded() and wagon.fate == :rolling)
  live seconds =
    max(session.game.setting.daylight_ticks - session.game.ticks, 0).ceil_div(ticks_per_second)

  <dl class="figures supplies">
    <div class="carts"><dt>"Empty carts"</dt><dd>{@carts}</dd></div>
    <div class="daylight" class.low={@seconds <= 10}>
      <dt>"Daylight"</dt><dd>"{@seconds} s"</dd>
    </div>
  </dl>
}
