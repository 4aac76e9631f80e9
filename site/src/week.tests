import ./game { Tally }

type Ticks = Int where 1 <= it <= 120

fn play(day: Day, is_blowing: fn(Game) -> Bool) -> Game {
  var game = day.begin()
  while not game.is_over() { game.step(is_blowing(game)) }
  game
}

// Wagons of different roads may pass each other, but no two on one road may overlap.
fn are_apart(game: Game) -> Bool {
  rolling = game.wagons.filter(wagon => wagon.fate == :rolling)
  rolling.all(wagon => {
    rolling.count(other => other.road == wagon.road and other.place().is_within(100, wagon.place()))
      == 1
  })
}

test "the week's loads are as planned" {
  expect Day.all.map(day => day.begin().bales) == [15, 18, 21, 21, 21, 27, 36]
  expect Day.all.map(day => day.bales()) == [15, 18, 21, 21, 21, 27, 36]
}

test "stars are earned at each day's marks" {
  expect [0, 8, 9, 11, 12, 14, 15].map(bales => Day.monday.stars_for(bales))
    == [0, 0, 1, 1, 2, 2, 3]
  expect Day.all.all(day => 0 < day.one_star < day.two_stars < day.bales())
}

// A record holds bales, so raising one of these marks would take away a star that had been won.
test "each star takes the bales that it always has" {
  expect Day.all.map(day => day.goals()) == [
    [9, 12, 15],
    [9, 15, 18],
    [12, 18, 21],
    [12, 18, 21],
    [15, 18, 21],
    [15, 21, 27],
    [21, 30, 36],
  ]
}

test "leaving the horn alone never earns a star" {
  day = each(Day.all)
  expect day.stars_for(play(day, _ => false).tally().delivered) == 0
}

test "holding the horn all evening leaves every bale on the road" {
  day = each(Day.all)
  expect play(day, _ => true).tally()
    == Tally { traveling: day.bales(), delivered: 0, scattered: 0 }
}

test "short blasts about a second apart pass Monday" {
  blast = each(15, 20, 25, 30)
  pause = each(35, 45, 55)
  game = play(:monday, game => game.ticks % (blast + pause) < blast)
  expect game.tally().delivered >= Day.monday.one_star
}

test "half a second of horn and a second of quiet wins Monday and Tuesday" {
  (day, ticks, bales) = each((Day.monday, 2637, 15), (Day.tuesday, 2263, 18))
  game = play(day, game => game.ticks % 90 < 30)
  expect game.ticks == ticks and game.tally().delivered == bales
}

test "quick taps never get the hay going" {
  game = play(:monday, game => game.ticks % 12 < 6)
  expect game.ticks >= 75 * 60
  expect game.tally() == Tally { traveling: 15, delivered: 0, scattered: 0 }
}

test "no road runs through a barn" {
  valley = each(Day.all).valley()
  for barn in valley.setting.barns {
    for lane in valley.lanes {
      for x in barn.left..=barn.right {
        expect not (barn.y - 72 < lane.road.point_at(x).y < barn.y + 30)
      }
    }
  }
}

test "however the horn is blown, wagons keep apart and an evening ends" (
  day: Day,
  spells: List<Ticks>,
) {
  var game = day.begin()
  for index, ticks in spells {
    for _ in 0..ticks { game.step(index % 2 == 0) }
    expect are_apart(game)
  }

  for _ in game.ticks..game.setting.daylight_ticks + 90 { game.step(true) }
  expect game.is_over()
}
