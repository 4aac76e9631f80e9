// What's said before an evening, during a pause and afterward.
import icons { Icon }
import ./harvest { Tally }
import ./long_cards { Chooser, GiveUpButton, GiveUpQuestion, LongCard }
import ./saved
import ./session
import ./shared_harvest
import ./week { Day }

pub view Card() {
  match (session.phase, session.outing) {
    (:playing, _) => if session.driver == :carter { <Demonstration/> }
    (:studying, _) => <Study/>
    (:paused, _) => if session.is_asking_to_give_up { <GiveUpQuestion/> } else { <Pause/> }
    (:finished, :day(day)) => <Outcome day={day} tally={session.game.tally()}/>
    (_, :day(day)) => <Briefing day={day} key={day.name}/>
    (:choosing, :long(suggested, _)) => <Chooser suggested={suggested} key={suggested}/>
    (_, :long(_, _)) => if shared_harvest.current is some(harvest) { <LongCard harvest={harvest}/> }
  }
}

pub view Notice(title: Str, children: view()) {
  <section class="notice" aria-labelledby="notice-title">
    <h2 id="notice-title">{title}</h2>
    children()
  </section>
}

view Briefing(day: Day) {
  <Notice title="{day.title}: {day.heading}">
    <p>{week.advice(day)}</p>
    <Goals day={day} delivered={saved.record.best_on(day)}/>
    <footer>
      <button class="primary" autofocus on.click={session.set_off()}>"Set off"</button>
      <StudyButton/>
      <WatchButton/>
    </footer>
  </Notice>
}

pub view StudyButton() {
  <button class="to-study" on.click={session.switch_study()}>"Study the valley"</button>
}

// This takes the horn's place, so that none of the picture is covered.
view Study() {
  <div class="notice study">
    <button class="primary" autofocus on.click={session.set_off()}>"Set off"</button>
    <button on.click={session.switch_study()}>"Back"</button>
  </div>
}

pub view WatchButton() {
  <button on.click={session.watch_carter()}>"Watch the old carter"</button>
}

view Demonstration() {
  <div class="notice demonstration">
    <p>"The old carter has the horn."</p>
    if session.outing is :day(_) {
      <button class="primary" autofocus on.click={session.start_again()}>"My turn"</button>
    } else {
      <button class="primary" autofocus on.click={session.stop_watching()}>"Back"</button>
    }
  </div>
}

view Pause() {
  <Notice title="Paused">
    if session.outing is :day(day) { <p>{week.advice(day)}</p> }
    if session.is_committed {
      <p>
        "Giving up loses all {session.game.bales} of this evening’s bales, even those at home, and ends the harvest."
      </p>
    }
    <footer class.halves={session.is_committed}>
      <button class="primary" autofocus on.click={session.resume()}>"Carry on"</button>
      if session.outing is :day(_) {
        <button on.click={session.start_again()}>"Start again"</button>
      }
      if session.is_committed { <GiveUpButton/> }
    </footer>
  </Notice>
}

view Outcome(day: Day, tally: Tally) {
  live stars = day.stars_for(tally.delivered)
  live next_day = if @stars > 0 { day.next() } else { none }

  <Notice title={verdict(@stars, day == :sunday)}>
    <Goals day={day} delivered={tally.delivered}/>
    <p>{account(tally)}</p>
    <footer>
      if @next_day is some(next) {
        <button class="primary" autofocus on.click={session.open(:day(next))}>
          "On to {next.title}"
        </button>
        <button on.click={session.start_again()}>"Try again"</button>
      } else if @stars > 0 {
        <OnToHarvestButton class="primary" autofocus/>
        <button on.click={session.start_again()}>"Try again"</button>
        <WatchButton/>
      } else {
        <button class="primary" autofocus on.click={session.start_again()}>"Try again"</button>
        <WatchButton/>
        if day == :sunday and saved.record.is_long_harvest_open() { <OnToHarvestButton/> }
      }
    </footer>
  </Notice>
}

view OnToHarvestButton(...button) {
  <button ... on.click={session.open_harvest()}>"On to the long harvest"</button>
}

// The three stars, each with the bales that it takes.
view Goals(day: Day, delivered: Int) {
  <ul class="goals" aria-label="Stars">
    for needed in day.goals() {
      <li class.earned={delivered >= needed}>
        <Icon
          name={icons.star}
          role="img"
          aria-label={if delivered >= needed { "Earned" } else { "Not earned" }}
        />
        "{needed} bales"
      </li>
    }
  </ul>
}

table verdict(stars: Int, is_last_day: Bool) -> Str {
  0 | _     => "The cat wins this one"
  _ | true  => "Harvest home! The week is done"
  1 | false => "Enough to get by"
  2 | false => "A good evening’s work"
  _ | false => "Every bale is home!"
}

pub fn account(tally: Tally) -> Text {
  stranded = if tally.traveling > 0 {
    " Night fell with {tally.traveling} still on the road."
  } else {
    ""
  }

  "{tally.delivered} bales delivered, and {tally.scattered} batted away.{stranded}"
}
