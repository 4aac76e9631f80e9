const road = Road { bends: [400, 400, 400, 400, 400] }

fn moving(load: Load, x: Int, speed: Speed = top_speed) -> Wagon {
  Wagon { ..Wagon(load, road, x), speed, quiet_ticks: load.delay }
}

test "hay goes toward home, and empty carts go the other way" {
  expect moving(:full, 500).place_after(100) == Point { x: 610, y: 400 }
  expect moving(:empty, 500).place_after(100) == Point { x: 390, y: 400 }
}

test "an empty cart comes round again, but isn't expected to" {
  var cart = moving(:empty, 10)
  expect cart.place_after(100).x == 0
  for _ in 0..100 { cart.roll(false) }
  expect cart.place().x == 1220
}

test "each blast of the horn makes a wain's horse wait again" {
  var wain = moving(:full, 500, speed: 0)
  wain.roll(true)
  for _ in 0..18 { wain.roll(false) }
  expect wain.speed == 0
  wain.roll(false)
  expect wain.speed > 0
}

test "at a trot hay is the greater temptation, but not at a creep" {
  cart = moving(:empty, 500).temptation()
  expect moving(:full, 500).temptation() > moving(:half, 500).temptation() > cart
  expect moving(:full, 500, speed: top_speed / 2).temptation() < cart
  expect moving(:full, 500, speed: 0).temptation() == 0
}

test "coming out from behind a barn is more tempting than a standing start, and both wear off" {
  steady = moving(:empty, 500)
  emerging = Wagon { ..steady, surprise: steady.next_surprise(true) }
  var standing = moving(:empty, 500, speed: 0)
  for _ in 0..100 { standing.surprise = standing.next_surprise(false) }
  darting = Wagon { ..steady, surprise: standing.surprise }
  expect emerging.temptation() > darting.temptation() > 3 * steady.temptation()

  var later = copy emerging
  for _ in 0..72 { later.surprise = later.next_surprise(false) }
  expect later.temptation() == steady.temptation()
}
