// Giving up an evening of the long harvest: the button, and the question that it asks.
import ./card_parts { MainButton, Notice }
import ./session
import ./shared_harvest

// A card that offers "Give up", and gives way to the question when that's pressed. Both footers are
// of class "halves", which keeps the button clear of the yes, so that a second tap can't end a
// harvest.
pub view GiveUpCard(title: Str, children: view(), main_button: view() = view() {}) {
  if session.is_asking_to_give_up {
    <Question/>
  } else {
    <Notice title={title}>
      children()
      <footer class="halves">
        main_button()
        <button on.click={session.ask_to_give_up()}>"Give up"</button>
      </footer>
    </Notice>
  }
}

view Question() {
  harvest = shared_harvest.current else return

  <Notice title="Give up evening {harvest.evening}?">
    <p>
      "That loses all {session.game.bales} of this evening’s bales, even those at home, and ends harvest {harvest.number} with a score of {harvest.score}."
    </p>
    <footer class="halves answers">
      <button on.click={session.give_up()}>"Yes, give up"</button>
      <MainButton on.click={session.stop_asking()}>"Don’t give up"</MainButton>
    </footer>
  </Notice>
}
