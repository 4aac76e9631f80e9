import ../week { Day }

test "the cat is drawn watching from where the rules have its eyes, and lands where they say" {
  var game = Day.saturday.begin(), landings = 0
  while not game.is_over() {
    pose = of(game, 0.0)
    if game.cat.mood == :watching { expect pose.head == Place { x: F64(game.eye_x()), y: 150.0 } }
    if game.cat.landing() is some(spot) {
      expect pose.paws == Place.of(spot) and pose.height < 0.001
      landings += 1
    }

    game.step(false)
  }

  expect landings >= 3
}
