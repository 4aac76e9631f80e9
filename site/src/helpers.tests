import test_tabs { BrowserTab, css, open_tab }

// Ten frames a second is the fewest at which the game keeps up with the clock.
pub fn open_game() -> BrowserTab {
  tab = open_tab("/")
  tab.resize(900, 640)
  tab.set_frame_rate(10)
  tab
}

pub fn start_game() -> BrowserTab {
  tab = open_game()
  tab.click("Set off")
  tab
}

// The bales that are traveling, delivered and scattered.
pub fn bales(tab: BrowserTab) -> List<Text> { tab.texts(css(".bales dd")) }

pub fn daylight(tab: BrowserTab) -> Text { tab.texts(css(".daylight dd")).join("") }

pub fn is_blowing(tab: BrowserTab) -> Bool { tab.attribute("Horn", "aria-pressed") == "true" }
