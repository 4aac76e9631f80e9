import test_tabs { css, wait }
import ./helpers { bales, daylight, is_blowing, open_game, open_with_record, start_game }

with test_tabs

test "nothing happens until the player sets off" {
  tab = open_game()
  wait(2s)
  expect tab.is_visible("Monday: The first load") and tab.is_disabled("Horn")
  expect bales(tab) == ["15", "0", "0"] and daylight(tab) == "75 s"
  expect tab.texts(css(".carts dd")) == ["5"]
  tab.press("space")
  wait(2500ms)
  expect daylight(tab) == "73 s" and not is_blowing(tab) and tab.is_focused("Horn")
}

test "the game keeps the same time on a slow screen and a fast one" {
  set_time_limit(3m)
  tab = open_game()
  tab.set_frame_rate(each(24, 144))
  tab.click("Set off")
  wait(1900ms)
  expect daylight(tab) == "74 s"
  wait(250ms)
  expect daylight(tab) == "73 s"
}

test "hay that's left to trot is scattered, and R starts again" {
  tab = start_game()
  wait(6s)
  expect bales(tab) == ["12", "0", "3"]
  tab.press("r")
  expect bales(tab) == ["15", "0", "0"] and daylight(tab) == "75 s"
}

test "the line under the picture stays on the hay, in its color, until the paws land" {
  set_time_limit(3m)
  tab = open_with_record(`{"best":{"monday":9}}`)
  tab.click("Set off")

  // This is Tuesday. The cat crouches at 22.6 s and lands at 24.1 s, and the hay that it's after
  // gets home at 23.2 s.
  for (time, traveling) in [(22_900ms, "3"), (800ms, "0")] {
    wait(time)
    expect bales(tab)[0] == traveling
    expect tab.texts(css(".remark")) == ["It’s going for the hay. Keep it out of the circle!"]
    expect tab.attribute(css(".remark"), "data-tone") == "bad"
  }

  wait(800ms)
  expect tab.texts(css(".remark")) == ["That’s the last of the hay."]
}

test "holding Space keeps the hay safe while the daylight goes" {
  tab = start_game()
  tab.key_down("space")
  wait(6500ms)
  expect is_blowing(tab) and bales(tab) == ["15", "0", "0"] and daylight(tab) == "69 s"
  tab.key_up("space")
  expect not is_blowing(tab)
}

test "the daylight is marked low from 10 seconds, and nightfall silences a horn that's still held" {
  set_time_limit(3m)
  tab = start_game()
  tab.key_down("space")
  wait(64_500ms)
  expect daylight(tab) == "11 s" and tab.count(css(".daylight.low")) == 0
  wait(1s)
  expect daylight(tab) == "10 s" and tab.count(css(".daylight.low")) == 1
  expect tab.texts(css(".horn strong")) == ["Whoa!"]
  wait(10s)
  expect daylight(tab) == "0 s" and tab.texts(css(".remark")) == ["Night has fallen."]
  expect tab.texts(css(".horn strong")) == ["Hold to halt"]
}

test "the mouse holds the horn until it's let go, even somewhere else" {
  tab = start_game()
  tab.hover(each("Horn", css("canvas")))
  tab.pointer_down()
  tab.point_at(css("h1"), 5.0, 5.0)
  expect is_blowing(tab)
  tab.pointer_up()
  expect not is_blowing(tab)
}

test "the horn sounds until the last of several hands lets go" {
  tab = start_game()
  tab.key_down("enter")
  tab.finger_down(css("canvas"), 100.0, 100.0)
  tab.finger_down("Horn", 40.0, 20.0, finger: 2)
  tab.key_up("enter")
  tab.finger_up()
  expect is_blowing(tab)
  tab.cancel_touch()
  expect not is_blowing(tab)
}

test "a pause stops the sun, and Space doesn't press the pause button" {
  tab = start_game()
  tab.press_in("Pause", "space")
  expect not tab.is_visible("Paused")
  tab.press("p")
  wait(3s)
  expect tab.is_visible("Paused") and daylight(tab) == "75 s"
  tab.press("escape")
  wait(1500ms)
  expect daylight(tab) == "74 s"
}

test "leaving the tab pauses the game and lets go of the horn" {
  tab = start_game()
  tab.key_down("space")
  tab.hide()
  tab.show()
  tab.click("Carry on")
  expect not is_blowing(tab)
}

test "whatever is pressed, the tally adds up to Monday's bales" {
  set_time_limit(3m)
  tab = start_game()
  for _ in 0..8 {
    tab.run_random_steps(5)
    expect bales(tab).sum(figure => figure.to_int() else panic("not a number")) == 15
  }
}
