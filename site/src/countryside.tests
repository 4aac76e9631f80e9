import ./difficulty { bales_by_watching }
import ./long_harvest { EveningNumber }
import ./sketch { is_tidy }

// The first ten evenings of harvests 1 to 20.
fn two_hundred_courses() -> List<Course> {
  List.filled_by(200, i => course_for(i / 10 + 1, i % 10 + 1))
}

fn play(valley: Valley, is_blowing: fn(Int) -> Bool) -> Game {
  var game = Game.begin_in(valley)
  while not game.is_over() { game.step(is_blowing(game.ticks)) }
  game
}

fn expect_every_rule(found: Course, evening: Int, bales: Int) {
  (valley, setting) = (found.valley, found.valley.setting)
  expect Game.begin_in(valley).bales == bales and is_tidy(valley)
  expect Set.of(setting.perches).size == if evening >= 4 { 3 } else { 1 }
  won = play(valley, ticks => found.tune.is_blowing(ticks))
  expect won.tally().delivered == bales and won.ticks + 5 * 60 <= setting.daylight_ticks <= 60 * 60
  expect 2 * play(valley, _ => false).tally().delivered <= bales
  expect play(valley, ticks => ticks % 90 < 30).tally().delivered < bales
  expect play(valley, ticks => ticks % 90 >= 60).tally().delivered < bales
}

test "the first ten evenings of harvests 1 to 20 all differ, and each keeps every rule" {
  set_time_limit(2m)
  courses = two_hundred_courses()
  for i, found in courses {
    expect_every_rule(found, i % 10 + 1, [15, 18, 21, 24, 27, 30, 33, 36, 36, 36][i % 10])
    expect courses.count(other => other.valley.lanes == found.valley.lanes) == 1
    expect courses.count(other => other.valley.setting == found.valley.setting) == 1
  }
}

test "evening 50 of harvest 9999 keeps every rule for a valley" {
  expect_every_rule(course_for(9999, 50), 50, 36)
}

test "any evening of any harvest keeps every rule for a valley" (
  number: HarvestNumber,
  evening: EveningNumber,
) {
  set_time_limit(2m)
  expect_every_rule(course_for(number, evening), evening, min(12 + 3 * evening, 36))
}

test "with one try at each of 200 valleys, the late and uneven player delivers four fifths" {
  set_time_limit(2m)
  courses = two_hundred_courses()
  for seed in 1..=3 {
    var rng = random.new(seed), delivered = 0
    for found in courses { delivered += bales_by_watching(found.valley, edit rng) }
    expect delivered >= 4416
  }
}

// People race on these and keep scores for them, so they mustn't change.
test "a number gives the valleys that it always has" {
  set_time_limit(2m)
  var digest: u64 = 0
  for found in two_hundred_courses() {
    setting = found.valley.setting
    figures = found.valley.lanes.flat_map(it => it.road.bends[..] + it.starts + [it.load.bales])
      + setting.barns.flat_map(barn => [barn.left, barn.right, barn.y])
      + setting.perches
      + [setting.daylight_ticks]
    for figure in figures { digest = digest *% 1_000_003 +% u64.wrap(figure) }
  }

  expect digest == 9353828379738184012
}
