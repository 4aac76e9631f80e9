// The page: a header, the valley, and the horn between its tallies.
import icons { Icon }
import ./calendar { Calendar }
import ./cards { Card }
import ./horn { Horn, Pad }
import ./saved
import ./screen { Screen }
import ./session
import ./sound/speaker { Speaker, WebSpeaker }
import ./tally { Bales, Commentary, Supplies }

with Speaker = WebSpeaker {}

fn key_down(event: KeyEvent) {
  if event.ctrl or event.meta or event.alt { return }
  horn.key_down(event)
  if event.repeat { return }
  match event.key.lower_ascii() {
    "p" | "escape" => if session.phase == :paused { session.resume() } else { session.pause() }
    "r" => session.start()
    else => return
  }
}

view Page() {
  <main class="game dark" on.keydown={key_down(event)} on.keyup={horn.key_up(event)}>
    <header>
      <h1>"Hay Past the Cat"</h1>
      <Calendar/>
      <div class="switches">
        <button
          class="ghost icon"
          aria-label="Sound"
          aria-pressed={saved.is_sound_on}
          on.click={saved.switch_sound()}
        >
          <Icon name={if saved.is_sound_on { icons.volume_2 } else { icons.volume_x }}/>
        </button>
        <button
          class="ghost icon"
          aria-label="Pause"
          title="Pause (P)"
          disabled={session.phase != :playing}
          on.click={session.pause()}
        >
          <Icon name={icons.pause}/>
        </button>
      </div>
    </header>
    <Pad class="stage"><Screen/></Pad>
    <Card/>
    <Commentary/>
    <Bales/>
    <Horn/>
    <Supplies/>
  </main>
}
