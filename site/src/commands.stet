// The keys other than the horn's, and the switches in the header that do the same.
import icons { Icon }
import widgets/shortcuts { Command }
import ./help
import ./saved
import ./session

pub type Action = pause | restart | switch_sound | help

pub const all: List<Command<Action>> = [
  Command { id: :pause, label: "Pause, or carry on", keys: "p" },
  Command { id: :restart, label: "Start the evening again", keys: "r" },
  Command { id: :switch_sound, label: "Turn the sound off or on", keys: "m" },
  Command { id: :help, label: "Show this help", keys: "?" },
]

// Escape pauses too, but the help needn't say so twice.
const unlisted: List<Command<Action>> = [Command { id: :pause, label: "Pause", keys: "escape" }]

var listener = shortcuts.Listener()

pub fn key_down(event: KeyEvent) {
  if not event.repeat and @listener.press(event, all + unlisted) is some(pressed) { run(pressed) }
}

fn run(chosen: Action) {
  match chosen {
    :pause if session.is_asking_to_give_up => session.stop_asking()
    :pause => if session.phase == :paused { session.resume() } else { session.pause() }
    :restart => session.start_again()
    :switch_sound => saved.switch_sound()
    :help => help.open()
  }
}

pub view Switches() {
  <div class="switches">
    <Switch label="How to play" keys="?" icon={icons.circle_question_mark} on.click={run(:help)}/>
    <Switch
      label="Sound"
      keys="M"
      icon={if saved.is_sound_on { icons.volume_2 } else { icons.volume_x }}
      aria-pressed={saved.is_sound_on}
      on.click={run(:switch_sound)}
    />
    <Switch
      label="Pause"
      keys="P"
      icon={icons.pause}
      disabled={session.phase != :playing}
      on.click={run(:pause)}
    />
  </div>
}

view Switch(label: Str, keys: Str, icon: icons.Drawing, ...button) {
  <button ... class="ghost icon" aria-label={label} data-tip={label} data-tip-keys={keys}>
    <Icon name={icon}/>
  </button>
}
