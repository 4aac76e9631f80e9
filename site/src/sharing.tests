import test_tabs { BrowserTab, css, open_blank_tab, wait }
import ./helpers {
  RefusingCopier, begin_harvest, finished_week, open_game, open_with_record, set_off_and_give_up,
  standing, store, visit,
}

with test_tabs

fn report(tab: BrowserTab) -> Text { tab.texts(css(".copying")).join("") }

test "the briefing's link is copied, however that's pressed, and Space then sets off" {
  set_time_limit(3m)
  tab = begin_harvest(7)
  expect report(tab) == ""
  match each(0..4) {
    0 => tab.click("Copy link")
    1 => tab.double_click("Copy link")
    2 => tab.press_in("Copy link", "space")
    else => {
      tab.focus("Copy link")
      tab.key_down("enter")
      tab.key_repeat("enter")
      tab.key_up("enter")
    }
  }

  wait(1s)
  expect tab.copied() == "https://page.test/?harvest=7" and report(tab) == "Link copied."
  expect tab.is_visible("Harvest 7, evening 1") and tab.is_disabled("Horn")
  tab.press("space")
  expect tab.is_enabled("Horn")
}

test "the last card's link has only its own number, and Space then begins that harvest again" {
  tab = open_with_record(finished_week)
  visit(tab, each("/?harvest=7", "/?from=mail9#part2"))
  tab.click(if standing(tab).is_empty() { "Long harvest" } else { "New harvest" })
  tab.type("Harvest number", "4321")
  tab.click("Begin")
  set_off_and_give_up(tab)
  tab.click("Copy link")
  expect tab.copied() == "https://page.test/?harvest=4321" and report(tab) == "Link copied."
  tab.press("space")
  expect tab.is_visible("Harvest 4321, evening 1") and report(tab) == ""
}

test "a friend who opens the copied link starts level, in the same harvest" {
  tab = helpers.resume_harvest(8, evening: 3, score: 30, lost: 3)
  tab.click("Copy link")
  friend = open_blank_tab(browser: "friend")
  visit(friend, "/")
  store(friend, :record, finished_week)
  visit(friend, tab.copied()?.strip_prefix("https://page.test") else panic("nothing was copied"))
  expect standing(friend) == ["8", "1", "0", "0 of 12"]
}

test "the card stops saying that it copied once another tab has changed the harvest" {
  tab = begin_harvest(7)
  tab.click("Copy link")
  expect report(tab) == "Link copied."
  _ = open_game("/?harvest=8")
  expect tab.is_visible("Harvest 8, evening 1") and report(tab) == "" and tab.is_focused("Set off")
}

test "if the browser won't copy, the whole link is shown" with Copier = RefusingCopier {} {
  tab = begin_harvest(7)
  main = each("Set off", "Harvest 7 again")
  if main != "Set off" { set_off_and_give_up(tab) }
  tab.click("Copy link")
  expect report(tab) == "Copy this by hand: https://page.test/?harvest=7" and tab.is_focused(main)
  tab.click(css(".copying span"))
  expect tab.is_focused(main)
}

test "the link keeps the path that the page was opened at" {
  tab = open_with_record(finished_week)
  visit(tab, "/index.html?harvest=7")
  tab.click("Copy link")
  expect tab.copied() == "https://page.test/index.html?harvest=7" and tab.address() == "/index.html"
}
