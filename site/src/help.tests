import test_tabs { BrowserTab, css, role, wait }
import ./helpers { bales, daylight, resume_harvest, standing }

with test_tabs

fn type_and_read_the_help(typed: Str) -> BrowserTab {
  tab = resume_harvest(8, evening: 3, score: 30, lost: 3)
  tab.click("New harvest")
  tab.type("Harvest number", typed)
  tab.click("How to play")
  tab.click("Close")
  expect tab.value("Harvest number") == typed
  tab
}

test "the help leaves a typed number in the box, and Space then begins that harvest" {
  tab = type_and_read_the_help("4321")
  tab.press("space")
  expect standing(tab) == ["4321", "1", "0", "0 of 12"] and bales(tab) == ["15", "0", "0"]
  expect tab.texts(css(".carts dd")) == ["3"] and daylight(tab) == "39 s"
}

test "the help leaves typed text that's no number, which is then refused, and “Back” forgets it" {
  tab = type_and_read_the_help("pram")
  tab.press("space")
  expect tab.texts(role(:alert)) == ["That isn’t a whole number from 1 to 9999."]
  tab.click("Back")
  expect standing(tab) == ["8", "3", "30", "3 of 12"]
  tab.click("New harvest")
  expect 1 <= (tab.value("Harvest number").to_int() else 0) <= 9999
}

// Reads the help, which has to leave all that the page shows, and give Space to the main button.
fn expect_help_to_change_nothing(tab: BrowserTab) {
  // Stet would take a press just after another in the same place for a double one.
  wait(700ms)
  before = tab.screen()
  for is_by_key in [false, true] {
    if is_by_key { tab.press("?") } else { tab.click("How to play") }
    expect tab.is_visible("One horn") and not tab.is_visible(css(".notice"))
    if is_by_key { tab.press("escape") } else { tab.click("Close") }
    expect tab.screen() == before and tab.is_focused(css(".notice .primary"))
  }
}

test "the help leaves every card as it was" {
  set_time_limit(3m)
  tab = resume_harvest(8, evening: 3, score: 30, lost: 3)
  expect_help_to_change_nothing(tab)
  for button in [
    "Copy link", "Study the valley", "Set off", "Pause", "Give up", "Yes, give up", "Copy link",
    "New harvest", "Begin", "Monday, 3 stars", "Set off", "Pause", "Carry on",
  ] {
    if button == "Begin" { tab.type("Harvest number", "pram") }
    tab.click(button)
    if tab.is_visible(css(".notice")) { expect_help_to_change_nothing(tab) }
  }

  helpers.finish(tab)
  expect_help_to_change_nothing(tab)
}
