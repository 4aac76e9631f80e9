import ./game { Game }

data Attempt { game: Game, tune: Text }

// Searches for a tune that gets every bale home soon, keeping the most promising few at each beat.
// After a change to the rules or a map, print new ones with
// `stet eval site/src/carter.stet 'find_tune(each(Day.all))'`.
pub fn find_tune(day: Day) -> Text {
  var attempts: List<Attempt> = [Attempt { game: day.begin(), tune: "" }]
  while not attempts.is_empty() {
    attempts = attempts.flat_map(attempt => [play_beat(attempt, "."), play_beat(attempt, "#")])
    attempts.retain(attempt => attempt.game.tally().scattered == 0)
    if attempts.first_where(attempt => attempt.game.tally().traveling == 0) is some(winner) {
      return winner.tune
    }

    attempts.retain(attempt => not attempt.game.is_over())
    attempts.sort_by(attempt => -promise(attempt.game))
    attempts.truncate(400)
  }

  "none"
}

fn play_beat(attempt: Attempt, note: Str) -> Attempt {
  var game = copy attempt.game
  for _ in 0..beat_ticks { game.step(note == "#") }
  Attempt { game, tune: attempt.tune + note }
}

// How good a position is, roughly in paces that the hay has come.
fn promise(game: Game) -> Int {
  is_hay_doomed = game.cat.is_pouncing()
    and game.wagons.any(wagon => wagon.is_loaded() and wagon.interest > 90_000)
  progress = game.wagons.sum(wagon => {
    if wagon.is_loaded() { wagon.place().x - wagon.interest / 1000 } else { wagon.interest / 1000 }
  })

  progress + game.cat.ticks_distracted() - (if is_hay_doomed { 1000 } else { 0 })
}

test "the carter gets every bale home with five seconds to spare, so each evening can be won" {
  day = each(Day.all)
  var game = day.begin()
  while not game.is_over() { game.step(tune_for(day).is_blowing(game.ticks)) }
  expect game.tally().delivered == day.bales()
  expect game.setting.daylight_ticks - game.ticks >= 5 * 60
  if day is :monday | :tuesday { expect game.ticks < game.setting.daylight_ticks * 2 / 3 }
}

test "the search still finds the tune that's written down" {
  expect find_tune(:friday) == tune(:friday)
}

test "Monday's pace is half a second of horn and a second of quiet, for as long as it's played" {
  for ticks in 0..10_000 { expect mondays_pace.is_blowing(ticks) == (ticks % 90 < 30) }
}
