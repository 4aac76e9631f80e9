import ./carter
import ./game { Tally }
import ./week { Day }

fn remarks_until_return(is_blowing: fn(Int) -> Bool) -> List<Remark> {
  var game = Day.monday.begin(), heard = List<Remark>()
  while heard.last() != :returning and not game.is_over() {
    game.step(is_blowing(game.ticks))
    if heard.last() != about(game) { heard.push(about(game)) }
  }

  heard
}

test "the commentary follows a pounce on the hay" {
  expect remarks_until_return(_ => false)
    == [:idle, :eyeing_hay, :crouch_at_hay, :pawing, :returning]
}

test "the commentary follows a pounce on a cart" {
  expect remarks_until_return(ticks => ticks % 60 < 30)
    == [:idle, :eyeing_cart, :crouch_at_cart, :playing, :returning]

  // The carter cuts it fine. The hay's ring is nine tenths full when the cart's fills.
  expect remarks_until_return(ticks => carter.tune_for(:monday).is_blowing(ticks))
    == [:idle, :eyeing_hay, :crouch_at_cart, :playing, :returning]
}

// `heard` has each remark from the crouch until the paws land. The rest is as they land.
data Pounce { heard: List<Remark>, landed_at: Int, afterward: Remark, tally: Tally }

fn pounce_from(day: Day, crouched_at: Int, is_blowing: fn(Int) -> Bool) -> Pounce {
  var game = day.begin(), heard = List<Remark>()
  for _ in 0..crouched_at { game.step(is_blowing(game.ticks)) }
  expect game.cat.mood is :crouching(_, _) and game.cat.ticks == 0
  while game.cat.is_pouncing() {
    if heard.last() != about(game) { heard.push(about(game)) }
    game.step(is_blowing(game.ticks))
  }

  Pounce { heard, landed_at: game.ticks, afterward: about(game), tally: game.tally() }
}

test "the cat is still going for the last hay after that has got home" {
  expect pounce_from(:tuesday, 1353, _ => false) == Pounce {
    heard: [:crouch_at_hay],
    landed_at: 1443,
    afterward: :finished,
    tally: Tally { traveling: 0, delivered: 6, scattered: 12 },
  }

  expect pounce_from(:wednesday, 1847, ticks => ticks % 240 < 42) == Pounce {
    heard: [:crouch_at_hay],
    landed_at: 1937,
    afterward: :finished,
    tally: Tally { traveling: 0, delivered: 21, scattered: 0 },
  }

  expect pounce_from(:saturday, 1894, ticks => ticks % 78 < 12) == Pounce {
    heard: [:crouch_at_hay],
    landed_at: 1984,
    afterward: :finished,
    tally: Tally { traveling: 0, delivered: 9, scattered: 18 },
  }
}

test "the cat is still going for hay that has got home, while more is on the road" {
  expect pounce_from(:monday, 1393, ticks => ticks % 78 < 18) == Pounce {
    heard: [:crouch_at_hay],
    landed_at: 1483,
    afterward: :pawing,
    tally: Tally { traveling: 9, delivered: 3, scattered: 3 },
  }
}

test "the cat is still going for hay that has got home, with no wagon left on any road" {
  expect pounce_from(:friday, 2178, ticks => ticks % 96 < 20) == Pounce {
    heard: [:crouch_at_hay],
    landed_at: 2268,
    afterward: :finished,
    tally: Tally { traveling: 0, delivered: 15, scattered: 6 },
  }
}

test "the cat is going for a cart until it catches it" {
  expect pounce_from(:monday, 497, ticks => carter.tune_for(:monday).is_blowing(ticks)) == Pounce {
    heard: [:crouch_at_cart],
    landed_at: 587,
    afterward: :playing,
    tally: Tally { traveling: 15, delivered: 0, scattered: 0 },
  }
}

test "every tick of a crouch and a leap is put down to the wagon that the cat chose" (
  day: Day,
  blast: u8,
  pause: u8,
) {
  var game = day.begin(), is_after_hay = false
  while not game.is_over() {
    game.step(game.ticks % (Int(blast) + pause + 1) < blast)
    if game.gaze is some(target) { is_after_hay = game.wagons[target].is_loaded() }
    if game.cat.is_pouncing() {
      expect (about(game) == :crouch_at_hay) == is_after_hay
      expect (about(game) is :crouch_at_cart | :crouch_at_edge) == not is_after_hay
    }
  }
}

test "the player isn't told to blow for a cart that the horn would halt under the paws" {
  (day, blast, pause, crouched_at) = each((Day.friday, 48, 67, 1458), (Day.monday, 48, 64, 2753))
  var game = day.begin()
  for _ in 0..crouched_at { game.step(game.ticks % (blast + pause) < blast) }
  cart = game.gaze else panic("a crouch has a target")
  expect game.cat.mood is :crouching(_, :empty)

  // The cart is about to leave for the fields, where the cat won't follow it.
  var quiet = copy game, blown = copy game
  for _ in 0..90 {
    quiet.step(false)
    blown.step(true)
  }

  expect quiet.wagons[cart].fate == :rolling and blown.wagons[cart].fate == :batted
  expect about(game).words
    == "It’s going for a cart. Keep it out of the circle, or let the cat have it."
}

test "a cart that has left for the fields doesn't hold back the warning about the hay" {
  var game = Day.friday.begin()
  for _ in 0..1116 { game.step(game.ticks % 45 < 10) }
  cart = game.wagons[3]
  watched = game.wagons[game.gaze else panic("the cat is watching something")]
  expect cart.load == :empty and cart.place().x < 0 and cart.interest > watched.interest
  expect watched.is_loaded() and watched.interest > 95_000
  expect about(game) == :eyeing_hay
}

test "the warning about the hay doesn't wait for its ring to be fuller than a cart's" {
  var game = Day.monday.begin(), changes = List<(Int, Remark)>()
  while not game.is_over() {
    before = about(game)
    game.step(game.ticks % 78 < 18)
    if about(game) != before { changes.push((game.ticks, about(game))) }
  }

  expect changes[0..5] == [
    (187, Remark.eyeing_cart),
    (247, :eyeing_hay),
    (273, :eyeing_cart),
    (288, :eyeing_hay),
    (555, :crouch_at_hay),
  ]
  expect game.ticks == 2226 and game.tally() == Tally { traveling: 0, delivered: 12, scattered: 3 }
}

test "the advice to blow is only withheld for a cart that's near the fields" {
  var game = each(Day.all).begin(), crouches = 0
  while not game.is_over() {
    game.step(game.ticks % 70 < 24)
    if game.cat.mood is :crouching(_, :empty) and game.gaze is some(cart) {
      expect about(game) == :crouch_at_cart or game.wagons[cart].place().x < 152
      crouches += 1
    }
  }

  expect crouches > 0
}

test "the last line says whether it was the night or the hay that ended the evening" {
  (is_blowing, last) = each((true, Remark.dark), (false, Remark.finished))
  var game = Day.monday.begin()
  while not game.is_over() { game.step(is_blowing) }
  expect about(game) == last
}
