import ../week { Day }

test "the eyes follow the target, and the tail quickens as interest grows" {
  var game = Day.monday.begin(), expression = Expression {}, swings = List<F64>()
  while not game.cat.is_pouncing() {
    before = expression.tail_swing
    expression.follow(game, 1.0 / 60.0)
    swings.push(expression.tail_swing - before)
    game.step(false)
  }

  target = game.wagons[game.gaze else panic("a crouch has a target")].place()
  expect expression.look.x.is_near(F64(target.x), 10.0) and expression.excitement > 0.9
  expect swings[swings.size - 1] > 5.0 * swings[0]
}
