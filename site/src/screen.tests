import test_tabs { BrowserTab, TestColor, css, wait }
import ./helpers { open_game, start_game }

with test_tabs

// The color at a point of the valley, which is given in paces.
fn color_at(tab: BrowserTab, x: Int, y: Int) -> TestColor {
  scale = tab.bounding_box(css("canvas")).width / 1200.0
  tab.color_at(css("canvas"), F64(x) * scale, F64(y) * scale)
}

test "the shade that's drawn is the ground that the cat can't see" {
  tab = open_game()
  wait(300ms)

  // From the eyes at 600, 150, the barn from 822 to 938 hides the hay road from 885 to about 1024.
  road = week.Day.monday.evening().lanes[1].road
  shaded = [700, 875, 895, 1012, 1036].map(x => color_at(tab, x, road.point_at(x).y).r < 190)
  expect shaded == [false, false, true, true, false]
}

test "the landing circle appears with the crouch, and stays put when the horn halts its target" {
  var game = week.Day.monday.begin()
  while not game.cat.is_pouncing() { game.step(false) }
  :crouching(spot) = game.cat.mood else panic("a pounce begins with a crouch")
  tab = start_game()
  wait(2s)
  expect not is_red(color_at(tab, spot.x, spot.y + 52))
  wait(Duration.from_ms(game.ticks * 1000 / 60 - 1800))
  expect is_red(color_at(tab, spot.x, spot.y + 52))
  expect tab.texts(css(".remark")) == ["It’s going for the hay. Keep it out of the circle!"]
  tab.key_down("space")
  wait(800ms)
  expect is_red(color_at(tab, spot.x + 52, spot.y))
    and not is_red(color_at(tab, spot.x + 60, spot.y))
}

fn is_red(color: TestColor) -> Bool { color.r > 190 and color.g < 90 }
