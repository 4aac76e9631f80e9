// Which card shows, and those for the week, for a pause and for the carter's drive.
import icons { Icon }
import ./card_parts { MainButton, Notice, StudyButton, WatchButton, account }
import ./giving_up { GiveUpCard }
import ./game { Tally }
import ./long_cards { Chooser, LongCard }
import ./saved
import ./session
import ./shared_harvest
import ./week { Day }

pub view Card() {
  match (session.phase, session.outing) {
    (:playing, _) => if session.driver == :carter { <Demonstration/> }
    (:studying, _) => <Study/>
    (:paused, _) => if session.is_committed { <CommittedPause/> } else { <Pause/> }
    (:finished, :day(day)) => <DayOutcome day={day} tally={session.game.tally()}/>
    (_, :day(day)) => <DayBriefing day={day} key={day.name}/>
    (:choosing, :long(suggested, _)) => <Chooser suggested={suggested} key={suggested}/>
    (_, :long(_, _)) => if shared_harvest.current is some(harvest) { <LongCard harvest={harvest}/> }
  }
}

view DayBriefing(day: Day) {
  <Notice title="{day.title}: {day.heading}">
    <p>{week.advice(day)}</p>
    <Goals day={day} delivered={saved.record.best_on(day)}/>
    <footer>
      <MainButton on.click={session.set_off()}>"Set off"</MainButton>
      <StudyButton/>
      <WatchButton/>
    </footer>
  </Notice>
}

// This takes the horn's place, so that none of the picture is covered.
view Study() {
  <div class="notice study">
    <MainButton on.click={session.set_off()}>"Set off"</MainButton>
    <button on.click={session.switch_study()}>"Back"</button>
  </div>
}

view Demonstration() {
  <div class="notice demonstration">
    <p>"The old carter has the horn."</p>
    if session.outing is :day(_) {
      <MainButton on.click={session.start_again()}>"My turn"</MainButton>
    } else {
      <MainButton on.click={session.stop_watching()}>"Back"</MainButton>
    }
  </div>
}

view Pause() {
  <Notice title="Paused">
    if session.outing is :day(day) { <p>{week.advice(day)}</p> }
    <footer>
      <CarryOnButton/>
      if session.outing is :day(_) {
        <button on.click={session.start_again()}>"Start again"</button>
      }
    </footer>
  </Notice>
}

view CommittedPause() {
  <GiveUpCard title="Paused">
    <p>
      "Giving up loses all {session.game.bales} of this evening’s bales, even those at home, and ends the harvest."
    </p>
    view main_button() { <CarryOnButton/> }
  </GiveUpCard>
}

view CarryOnButton() {
  <MainButton on.click={session.resume()}>"Carry on"</MainButton>
}

const on_to_harvest = "On to the long harvest"

view DayOutcome(day: Day, tally: Tally) {
  live stars = day.stars_for(tally.delivered)
  live next_day = if @stars > 0 { day.next() } else { none }

  <Notice title={verdict(@stars, day == :sunday)}>
    <Goals day={day} delivered={tally.delivered}/>
    <p>{account(tally)}</p>
    <footer>
      if @next_day is some(next) {
        <MainButton on.click={session.open(:day(next))}>"On to {next.title}"</MainButton>
        <button on.click={session.start_again()}>"Try again"</button>
      } else if @stars > 0 {
        <MainButton on.click={session.open_harvest()}>{on_to_harvest}</MainButton>
        <button on.click={session.start_again()}>"Try again"</button>
        <WatchButton/>
      } else {
        <MainButton on.click={session.start_again()}>"Try again"</MainButton>
        <WatchButton/>
        if day == :sunday and saved.record.is_long_harvest_open() {
          <button on.click={session.open_harvest()}>{on_to_harvest}</button>
        }
      }
    </footer>
  </Notice>
}

// The three stars, each with the bales that it takes.
view Goals(day: Day, delivered: Int) {
  <ul class="goals" aria-label="Stars">
    for needed in day.goals() {
      <li class.earned={delivered >= needed}>
        <Icon
          name={icons.star}
          role="img"
          aria-label={if delivered >= needed { "Earned" } else { "Not earned" }}
        />
        "{needed} bales"
      </li>
    }
  </ul>
}

table verdict(stars: Int, is_last_day: Bool) -> Str {
  0 | _     => "The cat wins this one"
  _ | true  => "Harvest home! The week is done"
  1 | false => "Enough to get by"
  2 | false => "A good evening’s work"
  _ | false => "Every bale is home!"
}
