// The long harvest's count, through reloads and in several tabs.
import test_tabs { BrowserTab, becomes_true, css, role, wait }
import ./helpers {
  bales, comes_to_show, daylight, drive_until, finish, finished_week, harvest_text, open_game,
  reload, resume_harvest, scores, standing, store, stored, win_evening,
}

with test_tabs

type Exit = reload | close | give_up

test "R changes nothing, and leaving with one load home loses the whole evening" {
  set_time_limit(3m)
  var tab = resume_harvest(7, evening: 3, score: 33, lost: 0)
  tab.click("Set off")
  drive_until(tab, 7, 3, () => bales(tab)[1] != "0")
  before = (bales(tab), daylight(tab))
  tab.press("r")
  expect (bales(tab), daylight(tab)) == before and before.0[0] != "0" and before.0[1] != "0"
  match each(Exit.all) {
    :reload => reload(tab)
    :close => {
      tab.close()
      tab = open_game()
    }
    :give_up => {
      tab.press("p")
      helpers.give_up(tab)
    }
  }

  for _ in 0..2 {
    expect comes_to_show(tab, "Harvest 7 is over") and standing(tab) == ["7", "3", "33", "21"]
    expect scores(tab) == "You scored 33, with 21 lost. Your best is 33, from harvest 7."
    expect tab.is_visible("Evening 3 wasn’t finished, so all 21 of its bales were lost.")
    reload(tab)
  }
}

test "a later harvest that ties the best score leaves it with the older one" {
  set_time_limit(3m)
  tab = resume_harvest(8, evening: 2, score: 15, lost: 0)
  store(tab, :best, `{"score":33,"number":7}`)
  win_evening(tab, 8, 2)
  tab.click("On to evening 3")
  tab.click("Set off")
  reload(tab)
  expect comes_to_show(tab, "Harvest 8 is over")
  expect scores(tab) == "You scored 33, with 21 lost. Your best is 33, from harvest 7."
}

test "the calendar is shut from setting off until the result is settled, which a reload then keeps" {
  set_time_limit(3m)
  tab = helpers.begin_harvest(7)
  expect tab.count(css(".week button:enabled")) == 8
  tab.click("Set off")
  tab.press("p")
  expect tab.count(css(".week button:enabled")) == 0
  expect tab.texts(css(".notice button")) == ["Carry on", "Give up"]
  tab.click("Carry on")
  drive_until(tab, 7, 1, () => false)

  // The last load is home, but its card is still to come.
  expect tab.count(css(".week button:enabled")) == 8 and not tab.is_visible(css(".notice"))
  reload(tab)
  wait(1s)
  expect tab.is_visible("Harvest 7, evening 2") and standing(tab) == ["7", "2", "15", "0 of 12"]
}

test "an evening that's won and watched in one of two tabs is counted once in both" {
  set_time_limit(3m)
  first = resume_harvest(7, evening: 2, score: 15, lost: 0)
  second = open_game()
  expect second.is_visible("Harvest 7, evening 2")

  // A hidden tab draws nothing, which halves the time that this takes.
  second.hide()
  win_evening(first, 7, 2)
  first.click("Watch the old carter")
  expect becomes_true(60s, () => first.is_visible("On to evening 3"))
  second.show()
  first.click("On to evening 3")
  for tab in [first, second] {
    expect tab.is_visible("Harvest 7, evening 3") and standing(tab) == ["7", "3", "33", "0 of 12"]
  }
}

test "a tab that's opened during an evening costs nothing, and can't drive it too" {
  set_time_limit(3m)
  first = resume_harvest(7, evening: 2, score: 15, lost: 0)
  first.click("Set off")
  first.press("p")
  second = open_game()
  wait(3s)
  expect second.is_visible("Evening 2 is being driven in another tab")
  expect second.texts(css(".notice button")) == ["Give up"]
  second.close()
  first.click("Carry on")
  drive_until(first, 7, 2, () => false)
  finish(first)
  expect standing(first) == ["7", "2", "33", "0 of 12"]
}

test "every other tab counts a closed tab's evening, and it's lost only once" {
  first = resume_harvest(7, evening: 2, score: 15, lost: 0)
  others = [open_game(), open_game()]
  first.click("Set off")
  wait(1s)
  expect others.all(tab => tab.is_visible("Evening 2 is being driven in another tab"))
  first.close()
  expect others.all(
    tab => comes_to_show(tab, "Harvest 7 is over") and standing(tab) == ["7", "2", "15", "18"]
  )
}

test "giving up in another tab stops the evening" {
  first = resume_harvest(7, evening: 2, score: 15, lost: 0)
  second = open_game()
  first.click("Set off")
  wait(1s)
  helpers.give_up(second)
  expect [first, second].all(
    tab => comes_to_show(tab, "Harvest 7 is over") and standing(tab) == ["7", "2", "15", "18"]
  )
  expect first.is_disabled("Horn")
}

test "a tab that has missed the news can't drive an evening again" {
  tab = resume_harvest(7, evening: 2, score: 15, lost: 0)
  later = harvest_text(7, evening: 3, score: 33, lost: 0)
  store(tab, :harvest, later, is_heard: false)
  tab.click("Set off")
  expect tab.is_visible("Harvest 7, evening 3") and standing(tab) == ["7", "3", "33", "0 of 12"]
  expect stored(tab, :harvest) == later
}

test "a tab that has missed the news can't count an evening that has been counted already" {
  set_time_limit(3m)
  tab = resume_harvest(7, evening: 2, score: 15, lost: 0)
  tab.click("Set off")
  later = harvest_text(7, evening: 2, score: 15, lost: 18, stage: "given_up")
  store(tab, :harvest, later, is_heard: false)
  finish(tab)
  expect standing(tab) == ["7", "2", "15", "18"]
  expect stored(tab, :harvest) == later
}

test "a damaged harvest is dropped, and costs neither a star nor the best" {
  tab = resume_harvest(7, evening: 3, score: 33, lost: 0)
  store(tab, :best, `{"score":48,"number":5}`)
  damaged = each("pram", harvest_text(7, evening: 3, score: 900, lost: 0))
  store(tab, :harvest, damaged)
  reload(tab)
  expect tab.is_visible("Sunday: Harvest home") and tab.count(css(".week .earned")) == 19
  tab.click("Long harvest")
  tab.type("Harvest number", "8")
  tab.click("Begin")
  tab.click("Set off")
  reload(tab)
  expect comes_to_show(tab, "Harvest 8 is over")
  expect scores(tab) == "You scored 0, with 15 lost. Your best is 48, from harvest 5."
  expect stored(tab, :record) == finished_week
}

test "of two unsaved changes that cross, both tabs keep the same one" {
  left = News { changes: each(2, 3, 10), harvest: LongHarvest(each(7, 8, 4321)) }
  right = News { changes: each(2, 3, 10), harvest: LongHarvest(each(7, 8, 4321)) }
  expect left == right or left.replaces(right) != right.replaces(left)
  expect left.changes <= right.changes or left.replaces(right)
  expect News { ..left, changes: 1 }.replaces(right) and left.replaces(none)
}

test "whatever is pressed in two tabs, they agree on the harvest and keep the best" {
  set_time_limit(5m)
  tabs = [resume_harvest(7, evening: 3, score: 30, lost: 3), open_game()]
  store(tabs[0], :best, `{"score":3000,"number":5}`)
  for round in 0..10 {
    tabs[round % 2].run_random_steps(4)
    wait(500ms)

    // A tab that's showing the week has no figures.
    shown = tabs.map(tab => standing(tab)).filter(figures => not figures.is_empty())
    expect shown.all(figures => figures == shown[0])
    expect stored(tabs[0], :best) == `{"score":3000,"number":5}`
  }
}
