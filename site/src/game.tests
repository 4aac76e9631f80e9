import ./loads { Load }
import ./valley { Road }

const near_road = Road { bends: [550; 5] }
const far_road = Road { bends: [400; 5] }
const open_valley = Setting { barns: [], perches: [600], daylight_ticks: 3600 }

fn run(edit game: Game, ticks: Int, is_horn_blowing: Bool = false) {
  for _ in 0..ticks { game.step(is_horn_blowing) }
}

fn run_until_crouch(edit game: Game) {
  while not game.cat.is_pouncing() and not game.is_over() { game.step(false) }
}

// Blows the horn from `reaction` ticks after the crouch, and gives what became of the first wagon.
fn dodge(load: Load, reaction: Int) -> Fate {
  x = if load == :empty { 1080 } else { 0 }
  var game = Game(open_valley, [Wagon(load, near_road, x), Wagon(:full, far_road, -5000)])
  run_until_crouch(edit game)
  run(edit game, reaction)
  run(edit game, 90 - reaction, is_horn_blowing: true)
  expect game.cat.mood is :pawing(_, _)
  game.wagons[0].fate
}

test "a wain that trots in the open is batted away, and its bales are scattered" {
  var game = Game(open_valley, [Wagon(:full, near_road, 0)])
  run_until_crouch(edit game)
  run(edit game, 89)
  expect game.tally() == Tally { traveling: 6, delivered: 0, scattered: 0 }
  expect game.cat.landing() == game.wagons[0].place()
  run(edit game, 1)
  expect game.tally() == Tally { traveling: 0, delivered: 0, scattered: 6 }
  expect game.is_over()
}

test "even the dullest wagon brings a crouch, after 313 ticks of trotting in plain view" {
  cart = Wagon { ..Wagon(:empty, near_road, 1000), speed: 1100 }
  var game = Game(open_valley, [cart, Wagon(:full, far_road, -5000)])
  run_until_crouch(edit game)
  expect game.ticks == 313 and game.gaze == 0
}

test "a landing puts the other wagons out of the cat's mind, even if it misses" {
  eager = Wagon { ..Wagon(:empty, near_road, 1000), speed: 1100, interest: full_interest }
  var game = Game(open_valley, [eager, Wagon { ..Wagon(:full, far_road, 0), interest: 50_000 }])
  run(edit game, 1)
  run(edit game, 89, is_horn_blowing: true)
  expect game.wagons.map(wagon => wagon.interest) == [100_000 - 89 * 70, 50_000 - 90 * 70]
  run(edit game, 1, is_horn_blowing: true)
  expect game.cat.mood is :pawing(_, false) and game.wagons.map(wagon => wagon.interest) == [0, 0]
}

test "the horn saves a cart, saves a wagon only if it's prompt, and is too late for a wain" {
  expect dodge(:empty, 30) == :rolling and dodge(:empty, 50) == :batted
  expect dodge(:half, 10) == :rolling and dodge(:half, 25) == :batted
  expect dodge(:full, 0) == :batted
}

// How many paces each wagon goes in that many ticks.
fn paces_in(edit game: Game, ticks: Int, is_horn_blowing: Bool) -> List<Int> {
  before = game.wagons.map(wagon => wagon.hairs_across)
  run(edit game, ticks, is_horn_blowing: is_horn_blowing)
  List.filled_by(before.size, i => (game.wagons[i].hairs_across - before[i]).abs() / 1000)
}

test "under one horn, the heavier a wagon is the farther it rolls on and the later it starts" {
  wall = Barn { left: 0, right: 1200, y: 350 }
  wagons = [Wagon(:empty, near_road, 1000), Wagon(:half, near_road, 0), Wagon(:full, far_road, 0)]
  var game = Game(Setting { ..open_valley, barns: [wall] }, wagons)
  run(edit game, 200)
  expect paces_in(edit game, 100, false) == [110, 110, 110]
  expect paces_in(edit game, 150, true) == [4, 30, 52]
  expect paces_in(edit game, 100, true) == [0, 0, 0]
  expect paces_in(edit game, 10, false) == [7, 0, 0]
  expect paces_in(edit game, 8, false) == [8, 1, 0]
}

test "a wain that stays behind a barn is never noticed" {
  wall = Barn { left: 0, right: 1200, y: 450 }
  var game = Game(Setting { ..open_valley, barns: [wall] }, [Wagon(:full, near_road, 0)])
  while not game.is_over() {
    game.step(false)
    expect game.gaze is none
  }

  expect game.tally() == Tally { traveling: 0, delivered: 6, scattered: 0 }
}

test "a wagon that bursts out from behind a barn is pounced on much sooner" {
  barn = Barn { left: 150, right: 300, y: 350 }
  var in_open = Game(open_valley, [Wagon(:full, near_road, -300)])
  var past_barn = Game(Setting { ..open_valley, barns: [barn] }, in_open.wagons)
  run_until_crouch(edit in_open)
  run_until_crouch(edit past_barn)

  // Both come into sight at x = 0, where the barn's shade ends.
  expect 3 * past_barn.wagons[0].place().x < in_open.wagons[0].place().x
}

test "short blasts turn the cat from a wain to a cart" {
  var game = Game(open_valley, [Wagon(:full, near_road, 100), Wagon(:empty, far_road, 900)])
  while not game.cat.is_pouncing() and not game.is_over() { game.step(game.ticks % 60 < 25) }
  expect game.gaze == 1 and game.wagons[0].place().x > 120
}

test "the paws also bat a wagon that's standing beside their target" {
  beside = Road { bends: [510; 5] }
  wagons = [Wagon(:full, near_road, 0), Wagon(:full, beside, 0), Wagon(:full, far_road, 0)]
  var game = Game(open_valley, wagons)
  run_until_crouch(edit game)
  run(edit game, 90)
  expect game.wagons.map(wagon => wagon.fate) == [:batted, :batted, :rolling]
}

test "the cat stays out of the yard, so hay that's nearly home can outrun it" {
  nearly_home = Wagon { ..Wagon(:full, near_road, 1040), speed: 1100, interest: full_interest }
  var game = Game(open_valley, [nearly_home])
  run(edit game, 1)
  expect game.cat.mood == :crouching(Point { x: 1038, y: 550 }, :full)
  run(edit game, 100)
  expect game.tally() == Tally { traveling: 0, delivered: 6, scattered: 0 }
}

test "hay that's on the road at nightfall is still counted as traveling" {
  var game = Game(open_valley, [Wagon(:half, near_road, 1080)])
  run(edit game, 3599, is_horn_blowing: true)
  expect not game.is_over()
  run(edit game, 500)
  expect game.is_over() and game.tally() == Tally { traveling: 3, delivered: 0, scattered: 0 }
}

test "hay is delivered in the tick that brings it to the fence, and a cart never is" {
  trotting = Wagon { ..Wagon(:half, near_road, 1088), speed: 1100 }
  wagons = [trotting, Wagon(:empty, far_road, 1200), Wagon(:full, far_road, 0)]
  var game = Game(open_valley, wagons)
  run(edit game, 1)
  expect game.wagons[0].place().x == 1089
  expect game.tally() == Tally { traveling: 9, delivered: 0, scattered: 0 }
  run(edit game, 1)
  expect game.wagons.map(wagon => wagon.fate) == [:home, :rolling, :rolling]
  expect game.tally() == Tally { traveling: 6, delivered: 3, scattered: 0 }
}

test "a restless cat lies somewhere else after each pounce" {
  wagons = [Wagon(:full, near_road, 0), Wagon(:full, near_road, -600)]
  var game = Game(Setting { ..open_valley, perches: [400, 800] }, wagons)
  var perches: List<Int> = [game.eye_x()]
  for _ in 0..3600 {
    game.step(false)
    if perches.last() != game.eye_x() { perches.push(game.eye_x()) }
  }

  expect perches == [400, 800, 400]
}
