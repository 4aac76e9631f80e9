// What the cards of the week and of the long harvest are made of.
import ./game { Tally }
import ./session

pub view Notice(title: Str, children: view()) {
  <section class="notice" aria-labelledby="notice-title">
    <h2 id="notice-title">{title}</h2>
    children()
  </section>
}

// The button that Space works. A card has one at most.
pub view MainButton(children: view(), ...button) {
  <button ... class="primary" autofocus>children()</button>
}

pub fn focus_main_button() { Window.focus_match(".notice .primary", 0) }

pub view StudyButton() {
  <button class="to-study" on.click={session.switch_study()}>"Study the valley"</button>
}

pub view WatchButton() {
  <button on.click={session.watch_carter()}>"Watch the old carter"</button>
}

pub fn account(tally: Tally) -> Text {
  stranded = if tally.traveling > 0 {
    " Night fell with {tally.traveling} still on the road."
  } else {
    ""
  }

  "{tally.delivered} bales delivered, and {tally.scattered} batted away.{stranded}"
}
