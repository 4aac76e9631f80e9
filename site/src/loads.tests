fn paces_to_stop(load: Load) -> Int {
  var speed: Speed = top_speed, hairs = 0
  while speed > 0 {
    speed = load.slowed(speed)
    hairs += speed
  }

  hairs / hairs_per_pace
}

fn ticks_to_half_speed(load: Load) -> Int {
  var speed: Speed = 0, ticks = 0
  while speed < top_speed / 2 {
    speed = load.hastened(speed, ticks)
    ticks += 1
  }

  ticks
}

test "an empty cart stops dead, and a wain rolls on for about its own length" {
  expect paces_to_stop(:empty) < 6
  expect 25 < paces_to_stop(:half) < 35
  expect 45 < paces_to_stop(:full) < 60
}

test "an empty cart darts off at once, and a wain takes a second" {
  expect ticks_to_half_speed(:empty) < 6
  expect 25 < ticks_to_half_speed(:half) < 40
  expect 55 < ticks_to_half_speed(:full) < 70
}
