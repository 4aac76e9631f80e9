import ./loads { Load, Speed, top_speed }
import ./valley { Road }

// From x = 600, this barn hides the road from 400 to 600.
const barns = [Barn { left: 500, right: 600, y: 350 }]
const road = Road { bends: [550; 5] }

fn moving(load: Load, x: Int, speed: Speed = top_speed) -> Wagon {
  Wagon { ..Wagon(load, road, x), speed }
}

test "the cat prefers trotting hay to a cart, and a cart to creeping hay" {
  expect choose([moving(:empty, 800), moving(:full, 200)], barns, 600) == 1
  expect choose([moving(:empty, 800), moving(:full, 200, speed: 500)], barns, 600) == 0
}

test "the cat can't choose what's hidden, still, outside the valley or gone" {
  unseen = [
    moving(:full, 500),
    moving(:full, 200, speed: 0),
    moving(:full, -1),
    moving(:empty, 1090),
    Wagon { ..moving(:full, 200), fate: :batted },
  ]
  expect choose(unseen, barns, 600) is none
  expect choose(unseen + [moving(:empty, 800, speed: 1)], barns, 600) == 5
  expect choose([], barns, 600) is none
}

test "of two that are alike, the cat watches the first" {
  expect choose([moving(:half, 300), moving(:half, 100)], barns, 600) == 0
}

test "interest grows while a wagon is watched, and otherwise fades" {
  wain = Wagon { ..moving(:full, 200), interest: 1000 }
  expect next_interest(wain, true) == 1640
  expect next_interest(wain, false) == 930
  expect next_interest(moving(:full, 200), false) == 0
}
