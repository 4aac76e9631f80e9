type Across = Int where 0 <= it <= 1200
type Down = Int where 250 <= it <= 720

const barn = Barn { left: 500, right: 600, y: 350 }

fn hidden_stretch(y: Int, eye_x: Int) -> (Int?, Int?, Int) {
  hidden = List.filled_by(width, x => x).filter(x => barn.hides(Point { x, y }, eye_x))
  (hidden.first(), hidden.last(), hidden.size)
}

test "a barn's shade widens away from the cat" {
  // This far down is twice as far from the eyes as the barn is, so the shade is 200 paces wide.
  expect hidden_stretch(550, 600) == (some(400), some(600), 201)
}

test "the shade swings when the cat lies somewhere else" {
  expect hidden_stretch(550, 300) == (some(700), some(900), 201)
}

test "a barn hides nothing that's between it and the cat" {
  expect not barn.hides(Point { x: 550, y: 340 }, 550)
  expect barn.hides(Point { x: 550, y: 360 }, 550)
}

test "hiding agrees with walking along the line of sight" (x: Across, y: Down, eye_x: Across) {
  var walker = F64(eye_x), is_blocked = false
  for row in eye_y..y {
    // A line that only grazes a corner is left to the exact examples above.
    if row == barn.y and (walker.is_near(500.0, 0.001) or walker.is_near(600.0, 0.001)) { return }
    if row == barn.y and 500.0 < walker < 600.0 { is_blocked = true }
    walker += F64(x - eye_x) / F64(y - eye_y)
  }

  expect barn.hides(Point { x, y }, eye_x) == is_blocked
}

test "a road passes through its bends, and runs level beyond the edges" {
  road = Road { bends: [400, 440, 380, 380, 420] }
  expect [-500, 0, 150, 300, 600, 900].map(x => road.point_at(x).y)
    == [400, 400, 420, 440, 380, 380]
  expect road.point_at(1500).y == road.point_at(1199).y
}

test "reach is measured in a circle" {
  origin = Point { x: 0, y: 0 }
  expect Point { x: 30, y: -40 }.is_within(50, origin)
  expect not Point { x: 31, y: -40 }.is_within(50, origin)
}

test "each of several barns hides its own ground" {
  barns = [barn, Barn { left: 700, right: 800, y: 350 }]
  expect [399, 400, 600, 601, 799, 800, 1000, 1001].map(
    x => is_hidden(Point { x, y: 550 }, barns, 600)
  ) == [false, true, true, false, false, true, true, false]
  expect not is_hidden(Point { x: 500, y: 550 }, [], 600)
}
