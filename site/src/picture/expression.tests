import ../wagon { Wagon }
import ../week { Day }

test "the eyes follow the target, and the tail quickens as interest grows" {
  var game = Day.monday.begin(), expression = Expression {}, swings = List<F64>()
  while not game.cat.is_pouncing() {
    before = expression.tail_swing
    expression.follow(game, 1.0 / 60.0)
    swings.push(expression.tail_swing - before)
    game.step(false)
  }

  target = game.wagons[game.gaze else panic("a crouch has a target")].place()
  expect expression.look.x.is_near(F64(target.x), 10.0) and expression.excitement > 0.9
  expect swings[swings.size - 1] > 5.0 * swings[0]
}

test "the cat shows its interest in a cart too, before it crouches" {
  valley = Day.monday.valley()
  road = valley.lanes[0].road
  var game = Game(valley.setting, [Wagon(:empty, road, 1000), Wagon(:half, road, -5000)])
  var expression = Expression {}
  while not game.cat.is_pouncing() {
    expression.follow(game, 1.0 / 60.0)
    game.step(false)
  }

  expect game.cat.mood is :crouching(_, :empty) and expression.excitement > 0.9
}
