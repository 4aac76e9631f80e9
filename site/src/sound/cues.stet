// The sounds that the game makes: when each is due, and the notes that it's made of.
import ../game { Game }

pub type Cue = chirp | swish | thump | crash | chime

pub type Wave = sine | triangle | sawtooth

// A note slides from one pitch to another, in hertz, as it dies away. Its times are in seconds.
pub data Note { wave: Wave, from: F64, to: F64, volume: F64, length: F64, delay: F64 = 0.0 }

// What's heard in the tick that leads from one state to the next.
pub fn between(before: Game, after: Game) -> List<Cue> {
  var cues = List<Cue>()
  match (before.cat.mood, after.cat.mood) {
    (:watching, :crouching(_, _)) => cues.push(:chirp)
    (:crouching(_, _), :leaping(_, _)) => cues.push(:swish)
    (:leaping(_, _), :pawing(_, _)) => cues.push(:thump)
    else => {}
  }

  (was, now) = (before.tally(), after.tally())
  if now.scattered > was.scattered { cues.push(:crash) }
  if now.delivered > was.delivered { cues.push(:chime) }
  cues
}

pub fn Cue.notes(self) -> List<Note> {
  match self {
    :chirp => run([520.0, 600.0, 700.0], :triangle, slide: 1.35, gap: 0.085, length: 0.11)
    :swish => [Note { wave: :sine, from: 200.0, to: 760.0, volume: 0.12, length: 0.4 }]
    :thump => [Note { wave: :triangle, from: 140.0, to: 38.0, volume: 0.7, length: 0.45 }]
    :crash => run([311.0, 262.0, 196.0], :sawtooth, slide: 0.85, gap: 0.12, length: 0.22)
    :chime => run([587.3, 740.0, 880.0], :sine, slide: 1.0, gap: 0.09, length: 0.8)
  }
}

// One note after another, each of which ends at `slide` times the pitch that it began on.
fn run(pitches: [F64], wave: Wave, slide: F64, gap: F64, length: F64) -> List<Note> {
  List.filled_by(pitches.size, i => Note {
    wave,
    from: pitches[i],
    to: pitches[i] * slide,
    volume: 0.14,
    length,
    delay: F64(i) * gap,
  })
}
