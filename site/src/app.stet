// The page: a header, the valley, and the horn between its tallies.
import widgets/tooltips { Tooltips }
import ./calendar { Calendar }
import ./card_parts
import ./cards { Card }
import ./commands { Switches }
import ./help { Help }
import ./horn { Horn, Pad }
import ./invitation
import ./saved
import ./screen { Screen }
import ./session
import ./shared_harvest
import ./sharing { Copier, WebCopier }
import ./sound/speaker { Speaker, WebSpeaker }
import ./tally { Bales, Commentary, Standing, Supplies }
import ./warning

with Speaker = WebSpeaker {}, Copier = WebCopier {}

// Only a result that can't change goes into the record, and only while the player is driving.
claim before saved.note(day, delivered) {
  session.driver == :player
    and session.outing == :day(day)
    and session.game.is_settled()
    and delivered == session.game.tally().delivered
}

// The same goes for the count of a long harvest, so the carter adds nothing to that either.
claim before shared_harvest.settle(delivered) {
  session.driver == :player
    and session.outing is :long(_, _)
    and session.game.is_settled()
    and delivered == session.game.tally().delivered
}

// No one press gives up an evening, whatever button or key is given the job.
claim before shared_harvest.give_up() { session.is_asking_to_give_up }

fn key_down(event: KeyEvent) {
  if help.is_open or event.ctrl or event.meta or event.alt { return }
  horn.key_down(event)
  commands.key_down(event)
}

// So that Space carries on.
task focus_the_card_after_the_help {
  run while not help.is_open

  card_parts.focus_main_button()
}

view Page() {
  live alert = warning.words else invitation.complaint

  <main
    class="game dark"
    on.keydown={key_down(event)}
    on.keyup={horn.key_up(event)}
    on.pointerup={horn.lift(event)}
    on.pointercancel={horn.lift(event)}
  >
    <header>
      // The title gives up its place to a warning, which then covers nothing that's needed in play.
      <h1 class.sr-only={@alert is not none}>"Hay Past the Cat"</h1>
      if @alert is some(words) { <p class="warning" role="alert">{words}</p> }
      <Calendar/>
      <Switches/>
    </header>
    <Standing/>
    <Pad class="stage"><Screen/></Pad>

    // The card is only hidden by the help, so that it keeps whatever it has been told.
    <div class="card-place" hidden={help.is_open}><Card/></div>
    if help.is_open { <Help/> }
    <Commentary/>
    <Bales/>
    <Horn/>
    <Supplies/>
    <Tooltips/>
  </main>
}
