import test_tabs { BrowserTab, becomes_true, css, wait }
import ./helpers {
  comes_to_show, daylight, harvest_8_by_touch, open_game, resume_harvest, scores, standing,
}

with test_tabs

const counts_so_far: List<Text> = ["8", "3", "30", "3 of 12"]

// Taps a point of the window, whatever is there.
fn tap_at(tab: BrowserTab, x: F64, y: F64) {
  page = tab.bounding_box(css("html"))
  tab.finger_down(css("html"), x - page.x, y - page.y)
  tab.finger_up()
}

test "tapping one spot of “Give up” again and again doesn't end the harvest" {
  set_time_limit(3m)
  tab = harvest_8_by_touch()
  (width, height) = each((390, 664), (360, 640), (844, 390), (1280, 800))
  tab.resize(width, height)
  tab.click("Set off")
  for (across, down) in [(0.5, 0.5), (0.03, 0.07), (0.97, 0.07), (0.03, 0.93), (0.97, 0.93)] {
    tab.hide()
    tab.show()
    wait(700ms)
    box = tab.bounding_box("Give up")
    for taps in 1..=6 {
      tap_at(tab, box.x + across * box.width, box.y + down * box.height)
      expect taps > 1 or tab.is_visible("Give up evening 3?")
      expect standing(tab) == counts_so_far and tab.count(css(".notice")) == 1

      // Stet would ignore a quicker tap on a button that had just appeared.
      wait(700ms)
    }

    if tab.is_visible("Don’t give up") { tab.click("Don’t give up") }
  }
}

const cost = "That loses all 21 of this evening’s bales, even those at home, and ends harvest 8 with a score of 30."

test "“Give up” says what it costs, and Space, Escape or P leaves the evening paused where it was" {
  tab = resume_harvest(8, evening: 3, score: 30, lost: 3)
  tab.click("Set off")
  wait(2500ms)
  tab.press("p")
  light = daylight(tab)
  for key in ["space", "escape", "p"] {
    tab.click("Give up")
    wait(2s)
    expect tab.is_visible(cost) and standing(tab) == counts_so_far
    tab.press(key)
    wait(2s)
    expect tab.is_visible("Paused") and daylight(tab) == light and standing(tab) == counts_so_far
  }

  tab.press("space")
  wait(1s)
  expect tab.is_enabled("Horn") and daylight(tab) != light
}

test "“Give up” asks in a second tab too, and a yes in either gives the last card in both" {
  first = resume_harvest(8, evening: 3, score: 30, lost: 3)
  first.click("Set off")
  first.press("p")
  second = open_game()
  for tab in [first, second] {
    tab.click("Give up")
    expect tab.is_visible(cost) and tab.is_focused("Don’t give up")
  }

  each(first, second).click("Yes, give up")
  for tab in [first, second] {
    expect comes_to_show(tab, "Harvest 8 is over")
    expect scores(tab) == "You scored 30, with 24 lost. Your best is 30, from harvest 8."
  }

  // The question was about that evening alone.
  first.click("Harvest 8 again")
  first.click("Set off")
  first.press("p")
  expect first.is_visible("Paused")
  expect comes_to_show(second, "Evening 1 is being driven in another tab")
}
