// Who can win each evening. From Wednesday on, it has to be a player who watches the cat.
import random { Rng }
import ./game { Game }
import ./remarks
import ./valley { Valley }
import ./week { Day }

const later_days: List<Day> = [:wednesday, :thursday, :friday, :saturday, :sunday]

// One blast and one silence, in ticks, repeated from the first tick.
data Rhythm { blast: Int, silence: Int }

fn Rhythm.earns_three_stars(self, day: Day) -> Bool {
  var game = day.begin()

  // The third star takes every bale, so there's no need to play on once one is lost.
  while not game.is_over() and game.tally().scattered == 0 {
    for _ in 0..60 { game.step(game.ticks % (@blast + @silence) < @blast) }
  }

  day.stars_for(game.tally().delivered) == 3
}

// The blast is 0.1 to 2 seconds and the silence 0.1 to 3, in tenths.
const rhythms: List<Rhythm> =
  List.filled_by(600, i => Rhythm { blast: 6 * (i / 30 + 1), silence: 6 * (i % 30 + 1) })

fn winning_rhythms(day: Day) -> List<Rhythm> {
  rhythms.filter(rhythm => rhythm.earns_three_stars(day))
}

test "plenty of steady rhythms win the two days that are for learning" {
  (day, count) = each((Day.monday, 131), (Day.tuesday, 91))
  expect winning_rhythms(day).size == count
}

test "at most 6 steady rhythms win each later day, and none wins more than two of those days" {
  winners = later_days.map(day => winning_rhythms(day))
  expect winners.all(of_a_day => of_a_day.size <= 6)
  expect rhythms.all(rhythm => winners.count(of_a_day => of_a_day.has(rhythm)) <= 2)
}

test "the pace that wins Monday and Tuesday wins no later day" {
  expect not Rhythm { blast: 30, silence: 60 }.earns_three_stars(each(later_days))
}

const reaction_ticks = 18

fn misjudgment(edit rng: Rng) -> Int { rng.below(9) - 4 }

// Plays as Wednesday's advice says, going only by the line under the valley. While that warns of
// the hay, it's half a second of horn and a second of quiet. Otherwise everything runs.
pub fn bales_by_watching(valley: Valley, edit rng: Rng) -> Int {
  var game = Game.begin_in(valley), warnings = List<Bool>()
  var is_blowing = false, ticks_left = 0, error = misjudgment(edit rng)
  while not game.is_over() {
    warnings.push(remarks.about(game) == :eyeing_hay)

    // A silence that runs long makes the player later still, but nothing makes them any quicker.
    is_warned = warnings.get(game.ticks - reaction_ticks - max(error, 0)) == true
    if ticks_left <= 0 and (is_blowing or is_warned) {
      is_blowing = not is_blowing
      error = misjudgment(edit rng)
      ticks_left = (if is_blowing { 30 } else { 60 }) + error
    }

    game.step(is_blowing)
    ticks_left -= 1
  }

  game.tally().delivered
}

test "a late and uneven player who follows the advice wins at least 10 of 30 tries on each day" (
  seed: u16,
) {
  var rng = random.new(seed)
  for day in later_days {
    var wins = 0
    for _ in 0..30 {
      if day.stars_for(bales_by_watching(day.valley(), edit rng)) == 3 { wins += 1 }
    }

    expect wins >= 10
  }
}
