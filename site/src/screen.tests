import test_tabs { BrowserTab, css, wait }
import ./game { Game }
import ./helpers { color_at, is_red, open_game, start_day, start_game }
import ./valley { Point, is_hidden }
import ./week

with test_tabs

test "the shade that's drawn is the ground that the cat can't see" {
  tab = open_game()
  wait(300ms)

  // From the eyes at 600, 150, the barn from 822 to 938 hides the hay road from 885 to about 1024.
  road = week.Day.monday.valley().lanes[1].road
  shaded = [700, 875, 895, 1012, 1036].map(x => color_at(tab, x, road.point_at(x).y).r < 190)
  expect shaded == [false, false, true, true, false]
}

test "every barn has its shade, which swings when the cat lies somewhere new" {
  set_time_limit(3m)
  tab = start_day(:saturday)
  barns = week.Day.saturday.valley().setting.barns

  // Left alone, the cat is back from its first pounce after 9 s.
  for (time, eye_x) in [(300ms, 420), (9s, 760)] {
    wait(time)
    for x in 20..1060 by 20 {
      // A point at the very edge of the shade could be drawn either way.
      hidden = [x - 5, x + 5].map(near => is_hidden(Point { x: near, y: 712 }, barns, eye_x))
      if hidden[0] == hidden[1] { expect (color_at(tab, x, 712).g < 140) == hidden[0] }
    }
  }
}

test "the landing circle appears with the crouch, and stays put when the horn halts its target" {
  var game = week.Day.monday.begin()
  while not game.cat.is_pouncing() { game.step(false) }
  :crouching(spot, _) = game.cat.mood else panic("a pounce begins with a crouch")
  tab = start_game()
  wait(2s)
  expect not is_red(color_at(tab, spot.x, spot.y + 52))
  wait(Duration.from_ms(game.ticks * 1000 / 60 - 1800))
  expect is_red(color_at(tab, spot.x, spot.y + 52))
  expect tab.texts(css(".remark")) == ["It’s going for the hay. Keep it out of the circle!"]
  tab.key_down("space")
  wait(800ms)
  expect is_red(color_at(tab, spot.x + 52, spot.y))
    and not is_red(color_at(tab, spot.x + 60, spot.y))
}

// Plays Monday on the page and by the rules alone: first a trot, and then the horn to the end.
fn trot_and_halt(tab: BrowserTab, trot_ms: Int, halt_ms: Int) -> Game {
  wait(Duration.from_ms(trot_ms))
  tab.key_down("space")
  wait(Duration.from_ms(halt_ms))
  var game = week.Day.monday.begin()
  for tick in 0..(trot_ms + halt_ms) * 60 / 1000 { game.step(tick >= trot_ms * 60 / 1000) }
  game
}

test "the ring over a wagon is as full as the cat's interest in it" {
  tab = start_game()
  tab.resize(1400, 900)
  hay = trot_and_halt(tab, 1500, 2500).wagons[5]
  expect 15_000 < hay.interest < 35_000

  // These points are about an eighth, three eighths, five eighths and seven eighths of the way
  // round.
  (x, y) = (hay.place().x, hay.place().y - 64)
  lit = [(7, -7), (7, 7), (-7, 7), (-7, -7)].map(
    ((dx, dy)) => color_at(tab, x + dx, y + dy).r > 190
  )
  expect lit == [true, false, false, false]
}

test "a wagon is drawn where it stands, and no longer once it's batted away" {
  tab = start_game()
  game = trot_and_halt(tab, 6000, 3000)
  (first, second) = (game.wagons[5], game.wagons[6])
  expect first.fate == :batted and second.fate == :rolling
  expect is_wagon_at(tab, second.place()) and not is_wagon_at(tab, first.place())
}

// The side of a hay wagon is a rusty orange.
fn is_wagon_at(tab: BrowserTab, place: Point) -> Bool {
  color = color_at(tab, place.x - 4, place.y - 13)
  color.r > 170 and color.g < 130 and color.b < 80
}

// How many of some points across the cat's left eye are in its pupil.
fn pupil_width(tab: BrowserTab) -> Int {
  List.filled_by(12, i => color_at(tab, 536 + 4 * i, 160)).count(color => color.r < 50)
}

test "the cat's pupils widen as it gets keen" {
  tab = open_game()
  wait(300ms)
  expect 1 <= pupil_width(tab) <= 2
  tab.click("Set off")
  wait(2800ms)
  expect pupil_width(tab) >= 5
}
