import ../carter
import ../week { Day }
import ./cues { Cue }

fn heard(day: Day, is_blowing: fn(Int) -> Bool) -> List<Cue> {
  var game = day.begin(), all = List<Cue>()
  while not game.is_over() {
    before = copy game
    game.step(is_blowing(game.ticks))
    all += cues.between(before, game)
  }

  all
}

test "a lost load is heard as a warning, a leap, a landing and a crash" {
  all = heard(:monday, _ => false)
  expect all[0..4] == [Cue.chirp, :swish, :thump, :crash]

  // Left alone, Monday scatters three of its five loads.
  expect all.count(cue => cue == :crash) == 3 and all.count(cue => cue == :chime) == 2
}

test "a won evening has a chime for each load, and no crash" {
  all = heard(:monday, tick => carter.tune_for(:monday).is_blowing(tick))
  expect all.count(cue => cue == :chime) == 5 and not all.has(:crash)
}

// The browser refuses an exponential slide to or from zero.
expect Cue.all.all(cue => cue.notes().all(note => note.from > 0.0 and note.to > 0.0))
