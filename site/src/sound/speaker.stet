// Plays the game's sounds by Web Audio. It's a port, so that a test can tell what was played.
import browser
import ./cues { Cue, Note }

pub port Speaker {
  play(cue: Cue)
  set_horn(is_blowing: Bool)
}

pub data WebSpeaker {}

pub WebSpeaker is Speaker {
  fn play(self, cue: Cue) {
    context = audio() else return
    for note in cue.notes() { play_note(context, note) }
  }

  fn set_horn(self, is_blowing: Bool) {
    if is_blowing { start_horn() } else { stop_horn() }
  }
}

// A browser allows sound only after a click or a key press, so this is made for the first note.
var shared_context: AudioContext? = none

data Blast { reeds: List<OscillatorNode>, volume: GainNode }

var blast: Blast? = none

fn audio() -> AudioContext? {
  if @shared_context is none and window.supports("AudioContext") {
    @shared_context = AudioContext()
  }

  if @shared_context is some(context) and context.state != :running { wake(context) }
  @shared_context
}

// A phone puts the sound to sleep when the page is left. If it won't wake, the game goes on
// quietly.
action wake(context: AudioContext) {
  overlap if running

  await context.resume() catch _ {}
}

fn play_note(context: AudioContext, note: Note) {
  start = context.current_time + note.delay
  end = start + note.length
  tone = OscillatorNode(context, type: match note.wave {
    :sine => :sine
    :triangle => :triangle
    :sawtooth => :sawtooth
  })

  tone.frequency.set_value_at_time(note.from, start)
  tone.frequency.exponential_ramp_to_value_at_time(note.to, end)
  volume = GainNode(context, gain: 0)
  volume.gain.set_value_at_time(0, start)
  volume.gain.linear_ramp_to_value_at_time(note.volume, start + 0.01)
  volume.gain.exponential_ramp_to_value_at_time(0.001, end)
  tone.connect(volume)
  volume.connect(context.destination)
  tone.start(start)
  tone.stop(end)
}

// The horn is two muffled reeds, a fifth apart, that scoop up to their pitch.
fn start_horn() {
  stop_horn()
  context = audio() else return
  now = context.current_time
  volume = GainNode(context, gain: 0)
  volume.gain.set_target_at_time(0.07, now, 0.02)
  muffler = BiquadFilterNode(context, frequency: 640, type: :lowpass)
  muffler.connect(volume)
  volume.connect(context.destination)
  var reeds = List<OscillatorNode>()
  for pitch in [146.8, 220.0] {
    reed = OscillatorNode(context, frequency: pitch * 0.9, type: :sawtooth)
    reed.frequency.set_target_at_time(pitch, now, 0.03)
    reed.connect(muffler)
    reed.start(now)
    reeds.push(reed)
  }

  @blast = Blast { reeds, volume }
}

fn stop_horn() {
  Blast { reeds, volume } = @blast.take() else return
  now = volume.context.current_time
  volume.gain.set_target_at_time(0, now, 0.04)
  for reed in reeds { reed.stop(now + 0.4) }
}
