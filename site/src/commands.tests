import test_tabs { becomes_true, css, wait }
import ./helpers { daylight, is_blowing, open_game, start_game }

with test_tabs

test "the help stops the sun, and its keys don't reach the game" {
  tab = start_game()
  wait(1500ms)
  tab.press("?")
  tab.press("r")
  wait(3s)
  expect tab.is_visible("One horn")
  tab.press("escape")
  expect tab.is_visible("Paused") and daylight(tab) == "74 s"
  tab.press("space")
  expect tab.is_focused("Horn") and not is_blowing(tab)
}

test "the help can be read before setting off" {
  tab = open_game()
  tab.click("How to play")
  tab.click("Close")
  expect tab.is_focused("Set off")
}

test "Monday's briefing and the help both give the pace, and say why" {
  pace = "about half a second of horn, then a second of quiet: hay needs the quiet to get going"
  tab = open_game()
  expect tab.has_text(css(".notice"), pace)
  tab.click("How to play")
  expect tab.has_text(css(".help"), pace)
}

test "M turns the sound off and on, without letting go of the horn" {
  tab = start_game()
  tab.key_down("space")
  tab.press("m")
  expect tab.attribute("Sound", "aria-pressed") == "false" and is_blowing(tab)
  tab.press("m")
  expect tab.attribute("Sound", "aria-pressed") == "true"
}

test "M in one tab turns the sound off in another too" {
  (first, second) = (open_game(), open_game())
  expect second.attribute("Sound", "aria-pressed") == "true"
  first.press("m")
  expect becomes_true(3s, () => second.attribute("Sound", "aria-pressed") == "false")
}

test "a held P pauses once, and the browser keeps its own shortcuts" {
  tab = start_game()
  wait(1500ms)
  tab.key_down("p")
  tab.key_repeat("p")
  tab.key_up("p")
  tab.press("alt+r")
  expect tab.is_visible("Paused") and daylight(tab) == "74 s"
}

test "the help explains the long harvest, its one try and its links" {
  tab = open_game()
  tab.click("How to play")
  expect tab.has_text(css(".help"), "the harvest ends after the evening that makes that 12")
  expect tab.has_text(css(".help"), "giving up, reloading or closing the page loses all")
  expect tab.has_text(css(".help"), "To race a friend, press “Copy link”")
}
