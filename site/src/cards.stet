// What's said before an evening, during a pause and afterward.
import icons { Icon }
import ./harvest { Tally }
import ./saved
import ./session
import ./week { Day }

pub view Card() {
  match session.phase {
    :briefing => <Briefing day={session.day} key={session.day.name}/>
    :studying => <Study/>
    :paused => <Pause/>
    :finished => <Outcome day={session.day} tally={session.game.tally()}/>
    :playing => if session.driver == :carter { <Demonstration/> }
  }
}

view Notice(title: Str, children: view()) {
  <section class="notice" aria-labelledby="notice-title">
    <h2 id="notice-title">{title}</h2>
    children()
  </section>
}

view Briefing(day: Day) {
  <Notice title="{day.title}: {day.heading}">
    <p>{week.advice(day)}</p>
    <Goals day={day} delivered={saved.record.best_on(day)}/>
    <footer>
      <button class="primary" autofocus on.click={session.start()}>"Set off"</button>
      <StudyButton/>
      <WatchButton/>
    </footer>
  </Notice>
}

view StudyButton() {
  <button class="to-study" on.click={session.switch_study()}>"Study the valley"</button>
}

// This takes the horn's place, so that none of the picture is covered.
view Study() {
  <div class="notice study">
    <button class="primary" autofocus on.click={session.start()}>"Set off"</button>
    <button on.click={session.switch_study()}>"Back"</button>
  </div>
}

view WatchButton() {
  <button on.click={session.start(who: :carter)}>"Watch the old carter"</button>
}

view Demonstration() {
  <div class="notice demonstration">
    <p>"The old carter has the horn."</p>
    <button class="primary" autofocus on.click={session.start()}>"My turn"</button>
  </div>
}

view Pause() {
  <Notice title="Paused">
    <p>{week.advice(session.day)}</p>
    <footer>
      <button class="primary" autofocus on.click={session.resume()}>"Carry on"</button>
      <button on.click={session.start()}>"Start again"</button>
    </footer>
  </Notice>
}

view Outcome(day: Day, tally: Tally) {
  live stars = day.stars_for(tally.delivered)
  live next_day = if @stars > 0 { day.next() } else { none }

  <Notice title={verdict(@stars, day == :sunday)}>
    <Goals day={day} delivered={tally.delivered}/>
    <p>{account(tally)}</p>
    <footer>
      if @next_day is some(next) {
        <button class="primary" autofocus on.click={session.open(next)}>
          "On to {next.title}"
        </button>
        <button on.click={session.start()}>"Try again"</button>
      } else {
        <button class="primary" autofocus on.click={session.start()}>"Try again"</button>
        <WatchButton/>
      }
    </footer>
  </Notice>
}

// The three stars, each with the bales that it takes.
view Goals(day: Day, delivered: Int) {
  <ul class="goals" aria-label="Stars">
    for needed in day.goals() {
      <li class.earned={delivered >= needed}>
        <Icon
          name={icons.star}
          role="img"
          aria-label={if delivered >= needed { "Earned" } else { "Not earned" }}
        />
        "{needed} bales"
      </li>
    }
  </ul>
}

table verdict(stars: Int, is_last_day: Bool) -> Str {
  0 | _     => "The cat wins this one"
  _ | true  => "Harvest home! The week is done"
  1 | false => "Enough to get by"
  2 | false => "A good evening’s work"
  _ | false => "Every bale is home!"
}

fn account(tally: Tally) -> Text {
  stranded = if tally.traveling > 0 {
    " Night fell with {tally.traveling} still on the road."
  } else {
    ""
  }

  "{tally.delivered} bales delivered, and {tally.scattered} batted away.{stranded}"
}
