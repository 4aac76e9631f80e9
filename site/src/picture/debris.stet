// The wagons that have left the road, and the dust that the cat raises.
import browser
import math { pi, tau }
import ../cat { Cat }
import ../game { Game }
import ../loads { ticks_per_second }
import ../wagon { Wagon }
import ./aftermath { Aftermath, Bale, flight_seconds, on_the_meadow, thrown }
import ./blend { Place, ease, share_of }
import ./paint { Pen, at, oval }
import ./wagons

pub fn draw(pen: Pen, game: Game, aftermath: Aftermath) {
  for ending in aftermath.endings {
    wagon = game.wagons[ending.index]
    if wagon.fate == :batted { draw_wreck(pen, wagon, ending.since) }
  }

  for bale in aftermath.delivered_bales(game) + aftermath.scattered_bales(game) {
    draw_bale(pen, bale)
  }

  for ending in aftermath.endings {
    wagon = game.wagons[ending.index]
    if ending.since > 3.0 { continue }
    if wagon.fate == :home {
      draw_arrival(pen, wagon, ending.since)
    } else {
      draw_escape(pen, wagon, ending.since)
    }
  }
}

// What the cat is tossing about is drawn once more, over the cat.
pub fn draw_flying(pen: Pen, game: Game, aftermath: Aftermath) {
  endings = aftermath.endings.filter(ending => {
    wagon = game.wagons[ending.index]
    wagon.fate == :batted and ending.since < seconds_in_paws(wagon) + 0.8 * flight_seconds
  })

  for ending in endings { draw_wreck(pen, game.wagons[ending.index], ending.since) }
  for bale in Aftermath { endings }.scattered_bales(game) { draw_bale(pen, bale) }
}

fn draw_bale(pen: Pen, bale: Bale) {
  at(pen, bale.place.x, bale.place.y, () => {
    pen.rotate(bale.turn)
    pen.scale(bale.size, bale.size)
    wagons.draw_bale(pen)
  })
}

// The cat pats a cart from paw to paw for nearly as long as it stays, but bats hay away at once.
fn seconds_in_paws(wagon: Wagon) -> F64 {
  if wagon.is_loaded() { 0.0 } else { share_of(cat.catch_ticks - 30, ticks_per_second) }
}

// A wreck turns over in the air, and ends up beside the road with its wheels spinning.
fn draw_wreck(pen: Pen, wagon: Wagon, since: F64) {
  from = Place.of(wagon.place())
  held = seconds_in_paws(wagon)
  (place, turn) = if since < held {
    swing = (5.0 * pi * since / held).sin()
    (from.moved(36.0 * swing, -22.0 * swing.abs()), 0.7 * swing)
  } else {
    share = min((since - held) / flight_seconds, 1.0)
    to = on_the_meadow(from.moved(if wagon.is_loaded() { -84.0 } else { 84.0 }, 22))
    (thrown(from, to, 130, share), share * (3.0 * pi + 0.2))
  }

  at(pen, place.x, place.y, () => {
    pen.rotate(turn)
    pen.translate(0, 5)
    wagons.draw_body(pen, wagon.load, 400.0 * (1.0 - (-since / 2.0).exp()))
  })
}

// Nobody is hurt. The wagoner gets on the horse, and they bolt.
fn draw_escape(pen: Pen, wagon: Wagon, since: F64) {
  heading = if wagon.is_loaded() { 1.0 } else { -1.0 }
  paces = 40.0 + 170.0 * since
  place = Place.of(wagon.road.point_at(wagon.place().x + (heading * paces).to_int_clamped()))
  at(pen, place.x, place.y + 5.0, () => {
    pen.global_alpha = 1.0 - ease(since - 0.8)
    pen.scale(1.1 * heading, 1.1)
    wagons.draw_rider(pen, wagon.load, paces)
  })
}

fn draw_arrival(pen: Pen, wagon: Wagon, since: F64) {
  rolled = Wagon { ..wagon, hairs_across: wagon.hairs_across + (since * 66_000.0).to_int_clamped() }
  wagons.draw(pen, rolled, has_hay: false)
  at(pen, 1146, F64(wagon.place().y) - 70.0 - 22.0 * since, () => {
    pen.global_alpha = 1.0 - ease(since - 0.7)
    pen.font = "bold 30px Georgia, serif"
    pen.text_align = :center
    pen.line_join = :round
    pen.line_width = 6
    pen.stroke_style = "#5a3410"
    pen.fill_style = "#ffe27a"
    pen.stroke_text("+{wagon.load.bales}", 0, 0)
    pen.fill_text("+{wagon.load.bales}", 0, 0)
  })
}

pub fn draw_dust(pen: Pen, pouncer: Cat) {
  :pawing(spot, _) = pouncer.mood else return
  share = share_of(pouncer.ticks, 36)
  if share >= 1.0 { return }
  distance = 50.0 + 70.0 * share.sqrt()
  for puff in 0..14 {
    (angle, size) = (tau * share_of(puff, 14), F64(12 + puff % 3 * 5) * (1.0 - 0.5 * share))
    place = Place.of(spot).moved(distance * angle.cos(), 0.4 * distance * angle.sin())
    oval(
      pen,
      "rgb(246 230 190 / {(0.8 * (1.0 - share)).to_fixed(2)})",
      place.x,
      place.y,
      size,
      size,
    )
  }
}

// How far the ground is jolted by a landing.
pub fn jolt(pouncer: Cat) -> F64 {
  if pouncer.mood is not :pawing(_, _) or pouncer.ticks >= 20 { return 0.0 }
  7.0 * (1.0 - share_of(pouncer.ticks, 20)) * (F64(pouncer.ticks) * 1.3).sin().abs()
}
