import test_tabs { wait }
import ../helpers { open_game, start_game }
import ./cues { Cue }
import ./speaker { Speaker }

type SilentSpeaker {}

SilentSpeaker is Speaker {
  fn play(self, _cue: Cue) {}
  fn set_horn(self, _is_blowing: Bool) {}
}

with test_tabs, Speaker = SilentSpeaker {}

fn is_horn_heard() -> Bool { Speaker.set_horn.calls.last()?.args.is_blowing else false }

test "the horn is heard while it's held, and stops when the tab is left" {
  tab = start_game()
  expect not is_horn_heard()
  tab.key_down("space")
  expect is_horn_heard()
  tab.hide()
  expect not is_horn_heard()
}

test "a pounce is heard, once" {
  _ = start_game()
  wait(6s)
  expect Speaker.play.calls.map(call => call.args.cue) == [Cue.chirp, :swish, :thump, :crash]
}

test "with the sound off nothing is heard, even after a reload" {
  tab = open_game()
  tab.click("Sound")
  tab.reload()
  tab.set_frame_rate(10)
  expect tab.attribute("Sound", "aria-pressed") == "false"
  tab.click("Set off")
  wait(6s)
  tab.key_down("space")
  expect Speaker.play.calls.is_empty() and not is_horn_heard()
  tab.click("Sound")
  expect is_horn_heard()
}
