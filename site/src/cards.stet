// What's said before an evening, during a pause and afterward.
import ./session
import ./week

pub view Card() {
  match session.phase {
    :briefing => <Briefing key={session.day.name}/>
    :paused => <Pause/>
    :finished => <Outcome/>
    :playing => {}
  }
}

view Briefing() {
  <section class="notice" aria-labelledby="notice-title">
    <h2 id="notice-title">"{session.day.title}: {session.day.heading}"</h2>
    <p>{week.advice(session.day)}</p>
    <footer><button class="primary" autofocus on.click={session.start()}>"Set off"</button></footer>
  </section>
}

view Pause() {
  <section class="notice" aria-labelledby="notice-title">
    <h2 id="notice-title">"Paused"</h2>
    <p>{week.advice(session.day)}</p>
    <footer>
      <button class="primary" autofocus on.click={session.resume()}>"Carry on"</button>
      <button on.click={session.start()}>"Start again"</button>
    </footer>
  </section>
}

view Outcome() {
  <section class="notice" aria-labelledby="notice-title">
    <h2 id="notice-title">
      "{session.game.tally().delivered} of {session.game.bales} bales are home"
    </h2>
    <footer>
      <button class="primary" autofocus on.click={session.start()}>"Try again"</button>
    </footer>
  </section>
}
