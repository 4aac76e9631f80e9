// The valleys of the long harvest. Each is the first fair one among the sketches that its two
// numbers give. It's all in whole numbers, so every browser finds the same one.
import random
import ./carter { Course, Tune, mondays_pace }
import ./game { Game }
import ./loads { ticks_per_second }
import ./sketch
import ./valley { Valley }

pub type HarvestNumber = Int where 1 <= it <= 9999

pub fn bales_on(evening: Int) -> Int {
  require evening >= 1
  claim result == min(15 + 3 * (evening - 1), 36)

  12 + 3 * min(evening, 8)
}

const silence = Tune { beat_ticks: 1, notes: "" }

// Over a quarter of sketches are fair, so this seldom draws more than a few.
pub fn course_for(number: HarvestNumber, evening: Int) -> Course {
  require evening >= 1
  spec start = Game.begin_in(result.valley)
  spec won = result.tune.played(start)
  claim start.bales == bales_on(evening) and start.setting.daylight_ticks <= 3600
  claim won.tally().delivered == start.bales and won.ticks + 300 <= start.setting.daylight_ticks
  claim 2 * silence.played(start).tally().delivered <= start.bales
  claim mondays_pace.played(start).tally().delivered < start.bales

  var rng = random.stream(number, evening)
  bales = bales_on(evening)
  loop {
    drawn = sketch.draw(edit rng, bales, if evening >= 4 { 3 } else { 1 }) else continue
    if winning_tune(drawn, bales) is some(tune) { return Course { valley: drawn, tune } }
  }
}

// The carter's tune, if the valley is neither too easy nor too hard.
fn winning_tune(drawn: Valley, bales: Int) -> Tune? {
  start = Game.begin_in(drawn)
  daylight = start.setting.daylight_ticks
  if start.bales != bales or daylight > 60 * ticks_per_second { return none }
  if 2 * silence.played(start).tally().delivered > bales { return none }
  tune = carter.improvise(start)
  won = tune.played(start)
  if won.tally().delivered < bales or won.ticks + 5 * ticks_per_second > daylight { return none }
  if mondays_pace.played(start).tally().delivered == bales { return none }
  tune
}
