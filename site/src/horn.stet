// The one control, which can be held by a key, by its button or by pressing on the picture.
import icons { Icon }
import ./session

pub fn key_down(event: KeyEvent) {
  if event.key != " " { return }

  // A Space that's still held as the evening ends mustn't press the button that then appears.
  if session.has_the_horn or event.repeat { event.prevent_default() }
  session.hold(:key(event.key))
}

pub fn key_up(event: KeyEvent) {
  if event.key == " " and session.has_the_horn { event.prevent_default() }
  session.let_go(:key(event.key))
}

fn press(event: PointerEvent) {
  if event.button == 0 { session.hold(:pointer(event.id)) }
}

// The whole page listens for this, so that a press can't be left holding the horn.
pub fn lift(event: PointerEvent) { session.let_go(:pointer(event.id)) }

// The handler for moves is empty, but it keeps the pointer here if it slides off while it's down.
pub view Pad(children: view(), ...div) {
  <div
    ...
    on.pointerdown={press(event)}
    on.pointermove={}
    on.contextmenu={if session.phase == :playing { event.prevent_default() }}
  >
    children()
  </div>
}

pub view Horn() {
  <Pad class="horn">
    <button
      class="plain"
      aria-label="Horn"
      aria-pressed={session.is_blowing}
      disabled={not session.has_the_horn}
      autofocus={session.has_the_horn}
      on.keydown.enter={if not event.repeat { session.hold(:key(event.key)) }}
    >
      <Icon name={icons.megaphone}/>
      <span>
        <strong>
          if session.is_blowing { "Whoa!" } else { "Hold to halt" }
        </strong>
        <small>"Space, or press the valley"</small>
      </span>
    </button>
  </Pad>
}
