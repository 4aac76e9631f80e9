// The strip of days, each with its stars, and the long harvest after them.
import icons { Icon }
import ./saved
import ./session
import ./week { Day }

pub view Calendar() {
  // This lasts until the result's card, so that nothing moves while the last line is being read.
  live can_give_way = session.outing is :long(_, _)
    and session.driver == :player
    and session.phase is :playing | :paused

  <nav class="week" class.can-give-way={@can_give_way} aria-label="Harvest week">
    for day in Day.all { <DayButton day={day}/> }
    <LongHarvestButton/>
  </nav>
}

view DayButton(day: Day) {
  live is_open = saved.record.is_open(day)
  live stars = saved.record.stars_on(day)

  <button
    class="plain"
    aria-label="{day.title}, {if @is_open { @stars.with_noun("star", "stars") } else { "locked" }}"
    aria-current={session.outing == :day(day)}
    disabled={not @is_open or session.is_committed}
    on.click={session.open(:day(day))}
  >
    {day.title.first_bytes(3)}
    if @is_open { <Stars earned={@stars}/> } else { <Icon name={icons.lock}/> }
  </button>
}

view LongHarvestButton() {
  live is_open = saved.record.is_long_harvest_open()

  <button
    class="plain long"
    aria-label={if @is_open { "Long harvest" } else { "Long harvest, locked" }}
    aria-current={session.outing is :long(_, _)}
    disabled={not @is_open or session.is_committed}
    on.click={session.open_harvest()}
  >
    "Long harvest"
    if not @is_open { <Icon name={icons.lock}/> }
  </button>
}

view Stars(earned: Int) {
  <span class="stars">
    for star in 1..=3 { <Icon name={icons.star} class.earned={star <= earned}/> }
  </span>
}
