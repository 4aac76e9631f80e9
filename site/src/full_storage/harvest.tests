// A harvest that couldn't be saved, in one tab and then in several.
import random
import test_tabs { BrowserTab, becomes_true, css, role, wait }
import ../helpers {
  comes_to_show, drive_until, fill_storage, finish, finished_week, harvest_8_with_its_best,
  make_room, open_game, open_with_record, reload, resume_harvest, scores, standing, store, stored,
  win_evening,
}

with test_tabs

test "with storage full the harvest goes on, and the page says so until it has been saved" {
  set_time_limit(3m)
  tab = open_with_record(finished_week)
  tab.set_storage_full(true)
  tab.click("Long harvest")
  tab.type("Harvest number", "7")
  tab.click("Begin")
  win_evening(tab, 7, 1)
  tab.click("On to evening 2")
  expect standing(tab) == ["7", "2", "15", "0 of 12"]
  expect tab.texts(role(:alert)) == ["Your harvest couldn’t be saved."]
  tab.set_storage_full(false)
  tab.click("Set off")
  expect tab.texts(role(:alert)) == []
  reload(tab)
  expect comes_to_show(tab, "Harvest 7 is over")
  expect scores(tab) == "You scored 15, with 18 lost. Your best is 15, from harvest 7."
}

test "a save that fails doesn't buy a second try at an evening" {
  tab = resume_harvest(7, evening: 2, score: 15, lost: 0)
  store(tab, :best, `{"score":15,"number":7}`)
  tab.set_storage_full(true)
  tab.click("Set off")
  expect tab.is_enabled("Horn") and tab.texts(role(:alert)) == ["Your harvest couldn’t be saved."]
  reload(tab)
  tab.click("Long harvest")
  expect tab.is_visible("The long harvest") and standing(tab) == []
  expect stored(tab, :best) == `{"score":15,"number":7}`
}

test "a harvest whose saved copy was removed is saved again once there's room" {
  tab = resume_harvest(7, evening: 2, score: 15, lost: 0)
  tab.set_storage_full(true)
  tab.click("Set off")
  tab.set_storage_full(false)
  tab.press("p")
  helpers.give_up(tab)
  expect tab.texts(role(:alert)) == []
  reload(tab)
  expect standing(tab) == ["7", "2", "15", "18"]
}

test "an evening's result shows even if storage fills up while it's being driven" {
  set_time_limit(3m)
  tab = helpers.begin_harvest(7)
  tab.click("Set off")
  tab.set_storage_full(true)
  drive_until(tab, 7, 1, () => false)
  finish(tab)
  expect tab.is_visible("Every bale is home!") and standing(tab) == ["7", "1", "15", "0 of 12"]
  expect tab.texts(role(:alert)) == ["Your harvest couldn’t be saved."]
}

// The first tab is paused in evening 3 of harvest 8, and the second was opened by a link to 7.
fn link_in_an_unsaved_evening() -> (BrowserTab, BrowserTab) {
  first = harvest_8_with_its_best()
  fill_storage(first)
  first.click("Set off")
  first.press("p")
  expect first.texts(role(:alert)) == ["Your harvest couldn’t be saved."]
  second = open_game("/?harvest=7")
  expect comes_to_show(second, "The link to harvest 7 will wait until this evening is over.")
  (first, second)
}

test "a link waits for an evening that couldn't be saved, and then asks, with room or without" {
  set_time_limit(3m)
  (first, second) = link_in_an_unsaved_evening()
  has_room = each(true, false)
  if has_room { make_room(first) } else { fill_storage(first) }

  // A hidden tab draws nothing, which halves the time that this takes.
  second.hide()
  first.click("Carry on")
  drive_until(first, 8, 3, () => false)
  finish(first)
  second.show()
  for tab in [first, second] {
    expect tab.texts(role(:alert))
      == if has_room { [] } else { ["Your harvest couldn’t be saved."] }
  }

  expect second.value("Harvest number") == "7"
  expect second.is_visible("A new one drops harvest 8, with its score of 51.")
  second.click("Back")
  expect standing(second) == ["8", "4", "51", "3 of 12"]
  if not has_room {
    // A page that opens now isn't told that the evening is still being driven.
    reload(second)
    second.click("Long harvest")
    expect second.is_visible("The long harvest")
    return
  }

  for tab in [first, second] {
    reload(tab)
    expect tab.is_visible("Harvest 8, evening 4") and standing(tab) == ["8", "4", "51", "3 of 12"]
  }
}

test "a link goes ahead once an unsaved evening's tab is closed, and that evening isn't offered again" {
  (first, second) = link_in_an_unsaved_evening()
  first.close()
  for _ in 0..2 {
    expect comes_to_show(second, "Harvest 7, evening 1")
    expect standing(second) == ["7", "1", "0", "0 of 12"]
    reload(second)
  }
}

test "between evenings an unsaved harvest gives way to one that's begun in another tab, and both show that" {
  first = open_with_record(finished_week)
  fill_storage(first)
  first.click("Long harvest")
  first.type("Harvest number", "8")
  first.click("Begin")
  if each(true, false) { make_room(first) }
  second = open_game("/?harvest=7")
  expect [first, second].all(tab => comes_to_show(tab, "Harvest 7, evening 1"))
  first.click("Set off")
  expect comes_to_show(second, "Evening 1 is being driven in another tab")
}

test "a link isn't lost when several tabs find that the evening's page has gone" {
  set_time_limit(3m)
  tabs = [helpers.begin_harvest(8), open_game(), open_game()]
  tabs[0].set_storage_full(each(false, true))
  tabs[0].click("Set off")
  helpers.visit(tabs[1], "/?harvest=7")
  expect comes_to_show(tabs[1], "The link to harvest 7 will wait until this evening is over.")
  tabs[0].set_storage_full(each(false, true))
  reload(tabs[0])
  wait(3s)
  expect tabs[1..].all(tab => tab.is_visible("Harvest 7, evening 1"))
}

type Move = fill | make_room | reload | follow_link | begin | set_off | give_up

// What a player would say is going on in three tabs. Every harvest has a number of its own, and
// none gets past evening 1.
data Tabs {
  all: List<BrowserTab>,
  number: Int = 1,
  driving_tab: BrowserTab? = none,
  is_over: Bool = false,
  link: (BrowserTab, Int)? = none,
  has_room: Bool = true,
  // The tabs that were loaded between evenings, since the last change for which there was no room.
  unaware: List<BrowserTab> = [],
  is_saved: Bool = true,
}

fn Tabs.note_change(edit self) {
  @unaware = []
  @is_saved = @has_room
}

fn Tabs.begin(edit self, number: Int) {
  @number = number
  @is_over = false
  @note_change()
}

fn Tabs.end_evening(edit self) {
  @driving_tab = none
  @is_over = true
  @note_change()
  if @link.take() is some((_, number)) { @begin(number) }
}

fn Tabs.make(edit self, move: Move, tab: BrowserTab, new_number: Int) {
  match move {
    :fill | :make_room => {
      @has_room = move == :make_room
      tab.set_storage_full(not @has_room)
    }
    :reload => {
      reload(tab)
      if @link?.0 == tab { @link = none }
      if @driving_tab == tab { @end_evening() }
      if @driving_tab is none and not @is_saved { @unaware.push(tab) }
      if @driving_tab is none { tab.click("Long harvest") }
    }
    :follow_link if @link is none and @driving_tab != tab => {
      helpers.visit(tab, "/?harvest={new_number}")
      if @driving_tab is none { @begin(new_number) } else { @link = (tab, new_number) }
    }
    :begin if @driving_tab is none => {
      if tab.is_visible("New harvest") { tab.click("New harvest") }
      tab.type("Harvest number", "{new_number}")
      tab.click("Begin")
      @begin(new_number)
    }
    :set_off if @driving_tab is none and not @is_over and not @unaware.has(tab) => {
      tab.click("Set off")
      tab.press("p")
      @driving_tab = tab
      @note_change()
    }
    :give_up if @driving_tab is not none => {
      helpers.give_up(tab)
      @end_evening()
    }
    else => {}
  }
}

fn Tabs.title_in(self, tab: BrowserTab) -> Text {
  match @driving_tab {
    some(driving_tab) => if driving_tab == tab {
      "Paused"
    } else {
      "Evening 1 is being driven in another tab"
    }
    none => if @is_over { "Harvest {@number} is over" } else { "Harvest {@number}, evening 1" }
  }
}

test "whether there's room or not, tabs share one harvest, and only giving up or leaving ends its evening" {
  set_time_limit(5m)
  var tabs = Tabs { all: [helpers.begin_harvest(1), open_game(), open_game()] }
  var rng = random.new(each(1, 2))
  for round in 0..60 {
    tabs.make(Move.all[rng.below(Move.all.size)], tabs.all[rng.below(3)], round + 2)
    figures = ["{tabs.number}", "1", "0", if tabs.is_over { "15" } else { "0 of 12" }]
    for tab in tabs.all {
      if tabs.unaware.has(tab) and standing(tab) == [] { continue }
      expect comes_to_show(tab, tabs.title_in(tab)) and standing(tab) == figures
      expect tab.texts(role(:alert)).is_empty() == tabs.is_saved
    }

    // What's saved is never out of date, since a reload would then give a second try.
    saved = stored(tabs.all[0], :harvest)
    expect (saved is not none) == tabs.is_saved
  }
}
