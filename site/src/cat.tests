const spot = Point { x: 400, y: 500 }

// Each mood of one pounce, with how many ticks it lasted.
fn pounce(has_catch: Bool) -> List<(Mood, Int)> {
  var cat = Cat(), moods = List<(Mood, Int)>()
  cat.crouch(spot, :half)
  while cat.mood != :watching {
    if cat.ticks == 0 { moods.push((cat.mood, 0)) }
    moods[moods.size - 1].1 += 1
    cat.tick(has_catch)
  }

  moods
}

test "a pounce is a crouch, a leap, some pawing and a walk back" {
  expect pounce(false) == [
    (:crouching(spot, :half), 66),
    (:leaping(spot, :half), 24),
    (:pawing(spot, false), 90),
    (:returning(spot), 50),
  ]
}

test "a catch keeps the cat busy for longer" {
  expect pounce(true)[2] == (:pawing(spot, true), 220)
}

test "a crouching cat can't be given another spot or quarry" {
  var cat = Cat()
  cat.crouch(spot, :half)
  cat.crouch(Point { x: 0, y: 0 }, :empty)
  expect cat.mood == :crouching(spot, :half)
}

test "the cat lands once, and then counts down to watching again" {
  var cat = Cat(), landings = 0
  cat.crouch(spot, :half)
  for _ in 0..90 {
    if cat.landing() == spot { landings += 1 }
    cat.tick(true)
  }

  expect landings == 1
  for left in reverse 1..=270 {
    expect cat.ticks_distracted() == left
    cat.tick(false)
  }

  expect cat.mood == :watching and cat.pounces == 1
}
