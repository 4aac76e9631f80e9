import ../week { Day }

test "a pyramid fills from the bottom" {
  expect List.filled_by(6, number => stack_slot(number, 3).x) == [-16.0, 0.0, 16.0, -8.0, 8.0, 0.0]
  expect stack_slot(2, 3).y > stack_slot(3, 3).y > stack_slot(5, 3).y
}

test "the bales that are drawn are the ones in the tally" (day: Day, blast: u8, pause: u8) {
  var game = day.begin(), aftermath = Aftermath {}
  while not game.is_over() {
    for _ in 0..10 { game.step(game.ticks % (Int(blast) + pause + 1) < blast / 4) }
    aftermath.follow(game, 0.2)
    expect aftermath.delivered_bales(game).size == game.tally().delivered
    expect aftermath.scattered_bales(game).size == game.tally().scattered
  }

  aftermath.follow(game, 5.0)
  (home, lost) = (aftermath.delivered_bales(game), aftermath.scattered_bales(game))
  expect home.all(bale => 1100.0 < bale.place.x < 1195.0 and home.count(it => it == bale) == 1)
  expect lost.all(bale => 0.0 < bale.place.x < 1090.0 and bale.place.y < 720.0)
}
