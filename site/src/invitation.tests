import test_tabs { BrowserTab, becomes_true, css, role, wait }
import ./helpers {
  bales, comes_to_show, daylight, finish, finished_week, give_up, harvest_text, open_game,
  open_with_record, reload, resume_harvest, scores, standing, store, stored, visit, win_evening,
}

with test_tabs

fn is_at_the_start(tab: BrowserTab, number: Int) -> Bool {
  tab.is_visible("Harvest {number}, evening 1")
    and standing(tab) == ["{number}", "1", "0", "0 of 12"]
    and tab.is_focused("Set off")
    and tab.count(css("input")) == 0
}

test "a link opens on its harvest's first briefing, whatever else is in the address" {
  tab = open_with_record(finished_week)
  for (address, number, carts, light) in [
    ("/?harvest=7", 7, "4", "45 s"),
    ("/?from=mail&harvest=4321", 4321, "3", "39 s"),
    ("/?harvest=007&harvest=8&old_harvest=9#10", 7, "4", "45 s"),
  ] {
    visit(tab, address)
    expect is_at_the_start(tab, number) and tab.texts(role(:alert)) == []
    expect bales(tab) == ["15", "0", "0"] and daylight(tab) == light
    expect tab.texts(css(".carts dd")) == [carts]
  }
}

test "a link gives the valleys that its number does, and a reload carries on through them" {
  set_time_limit(3m)
  tab = helpers.begin_harvest(8)
  visit(tab, "/?harvest=7")
  win_evening(tab, 7, 1)
  reload(tab)
  win_evening(tab, 7, 2)
  expect standing(tab) == ["7", "2", "33", "0 of 12"]
}

test "a link takes the place of a harvest that has ended, and leaves the best alone" {
  set_time_limit(3m)
  tab = open_with_record(finished_week)
  store(tab, :harvest, harvest_text(8, evening: 3, score: 33, lost: 21, stage: "ended"))
  store(tab, :best, `{"score":33,"number":8}`)
  visit(tab, "/?harvest=7")
  expect is_at_the_start(tab, 7)
  tab.click("Set off")
  tab.key_down("space")
  finish(tab)
  expect scores(tab) == "You scored 0, with 15 lost. Your best is 33, from harvest 8."
}

test "a link asks before it drops a harvest that's past its first evening" {
  tab = resume_harvest(8, evening: 3, score: 30, lost: 3)
  number = each(7, 8)
  visit(tab, "/?harvest={number}")
  expect tab.value("Harvest number") == "{number}"
  expect tab.is_visible("A new one drops harvest 8, with its score of 30.")
  (button, figures) =
    each(("Back", ["8", "3", "30", "3 of 12"]), ("Begin", ["{number}", "1", "0", "0 of 12"]))
  tab.click(button)
  for _ in 0..2 {
    expect tab.is_visible("Harvest {figures[0]}, evening {figures[1]}") and standing(tab) == figures
    reload(tab)
  }
}

test "reloading a page that a link opened doesn't buy a second try" {
  tab = open_with_record(finished_week)
  visit(tab, "/?harvest=7")
  expect tab.address() == "/"
  tab.click("Set off")
  reload(tab)
  expect comes_to_show(tab, "Harvest 7 is over")
  expect standing(tab) == ["7", "1", "0", "15"]
}

test "in a new browser a link says that it needs a star, and Monday is played as usual" {
  tab = open_game("/?harvest=7")
  expect tab.is_visible("Monday: The first load") and tab.is_disabled("Long harvest, locked")
  expect tab.texts(role(:alert)) == ["Harvest 7 needs a star on Sunday."]
  expect tab.stored_keys(:local) == [] and tab.address() == "/"
  tab.press("space")
  wait(6s)
  expect bales(tab) == ["12", "0", "3"] and tab.texts(role(:alert)) == []
}

test "a saved harvest is no way in without the star, and winning that only ends the message" {
  tab = resume_harvest(8, evening: 3, score: 30, lost: 3)
  before = stored(tab, :harvest)
  store(tab, :record, finished_week.replace(`"sunday":21`, `"sunday":18`))
  visit(tab, "/?harvest=7")
  expect tab.texts(role(:alert)) == ["Harvest 7 needs a star on Sunday."]
  expect tab.is_visible("Sunday: Harvest home") and tab.is_disabled("Long harvest, locked")
  store(tab, :record, finished_week)
  expect tab.texts(role(:alert)) == [] and tab.is_visible("Sunday: Harvest home")
  expect stored(tab, :harvest) == before
}

fn all_that_is_saved(tab: BrowserTab) -> List<(Text, Text?)> {
  tab.stored_keys(:local).sorted().map(key => (key, tab.stored(:local, key)))
}

test "a link whose number the box would refuse is no good, and changes nothing" {
  set_time_limit(3m)
  tab = resume_harvest(8, evening: 3, score: 30, lost: 3)
  before = all_that_is_saved(tab)
  for typed in ["0", "10000", "2.5", "pram", "", "-7", "%ff%", "9".repeat(5000)] {
    visit(tab, "/?harvest={typed}")
    expect tab.is_visible("Harvest 8, evening 3") and standing(tab) == ["8", "3", "30", "3 of 12"]
    expect tab.texts(role(:alert)) == ["The link you opened is no good."]
    expect all_that_is_saved(tab) == before
  }

  visit(tab, "/?from=mail")
  expect tab.is_visible("Harvest 8, evening 3") and tab.texts(role(:alert)) == []
}

test "a bad link is no good without the star too, and gives way to the notice about saving" {
  tab = open_game("/?harvest=pram")
  expect tab.texts(role(:alert)) == ["The link you opened is no good."]
  tab.set_storage_full(true)
  tab.press("m")
  expect tab.texts(role(:alert)) == ["Your sound setting couldn’t be saved."]
}

test "an evening whose page has gone is over, so a link takes its harvest's place unasked" {
  var tab = resume_harvest(8, evening: 3, score: 30, lost: 3)
  tab.click("Set off")
  if each(true, false) {
    visit(tab, "/?harvest=7")
  } else {
    tab.close()
    tab = open_game("/?harvest=7")
  }

  expect becomes_true(3s, () => is_at_the_start(tab, 7))
  expect stored(tab, :best) == `{"score":30,"number":8}`
}

// The first tab is paused in evening 1 of harvest 8, and the second was opened by a link to 7.
fn link_in_mid_evening() -> (BrowserTab, BrowserTab) {
  first = helpers.begin_harvest(8)
  first.click("Set off")
  first.press("p")
  second = open_game("/?harvest=7")
  wait(1s)
  expect second.is_visible("Evening 1 is being driven in another tab")
  expect second.is_visible("The link to harvest 7 will wait until this evening is over.")
  expect second.texts(css(".notice button")) == ["Give up"]
  (first, second)
}

test "a link waits while another tab wins or loses its evening, and then asks" {
  set_time_limit(3m)
  (first, second) = link_in_mid_evening()

  // A hidden tab draws nothing, which halves the time that this takes.
  second.hide()
  first.click("Carry on")
  is_won = each(true, false)
  if is_won { helpers.drive_until(first, 8, 1, () => false) } else { first.key_down("space") }
  finish(first)
  second.show()
  expect standing(first) == if is_won { ["8", "1", "15", "0 of 12"] } else { ["8", "1", "0", "15"] }
  expect second.value("Harvest number") == "7"
  second.click("Back")
  expect second.is_visible(if is_won { "Harvest 8, evening 2" } else { "Harvest 8 is over" })
}

test "a waiting link goes ahead if the evening is given up in either tab, or its tab is closed" {
  set_time_limit(3m)
  (first, second) = link_in_mid_evening()
  match each(0..3) {
    0 => give_up(first)
    1 => give_up(second)
    else => first.close()
  }

  expect becomes_true(3s, () => is_at_the_start(second, 7))
}

test "a link that's waiting doesn't interrupt the week" {
  (first, second) = link_in_mid_evening()
  second.click("Monday, 3 stars")
  second.click("Set off")
  give_up(first)
  wait(1s)
  expect second.is_enabled("Horn") and first.is_visible("Harvest 8 is over")
  second.click("Long harvest")
  expect is_at_the_start(second, 7)
}
