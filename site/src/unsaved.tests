// A harvest that couldn't be saved, in several tabs.
import test_tabs { BrowserTab, becomes_true, css, role, wait }
import ./helpers {
  drive_until, fill_storage, finish, make_room, open_game, reload, resume_harvest, standing,
}

with test_tabs

fn comes_to_show(tab: BrowserTab, text: Str) -> Bool {
  becomes_true(3s, () => tab.is_visible(text))
}

// The first tab is paused in evening 3 of harvest 8, and the second was opened by a link to 7.
fn link_in_an_unsaved_evening() -> (BrowserTab, BrowserTab) {
  first = resume_harvest(8, evening: 3, score: 30, lost: 3)
  first.store(:local, "hay-past-the-cat.best", `{"score":30,"number":8}`)
  fill_storage(first)
  first.click("Set off")
  first.press("p")
  expect first.texts(role(:alert)) == ["Your harvest couldn’t be saved."]
  second = open_game("/?harvest=7")
  expect comes_to_show(second, "The link to harvest 7 will wait until this evening is over.")
  (first, second)
}

test "a link waits for an evening that couldn't be saved, and then asks, with room or without" {
  set_time_limit(3m)
  (first, second) = link_in_an_unsaved_evening()
  has_room = each(true, false)
  if has_room { make_room(first) } else { fill_storage(first) }

  // A hidden tab draws nothing, which halves the time that this takes.
  second.hide()
  first.click("Carry on")
  drive_until(first, 8, 3, () => false)
  finish(first)
  second.show()
  for tab in [first, second] {
    expect tab.texts(role(:alert))
      == if has_room { [] } else { ["Your harvest couldn’t be saved."] }
  }

  expect second.value("Harvest number") == "7"
  expect second.is_visible("A new one drops harvest 8, with its score of 51.")
  second.click("Back")
  expect standing(second) == ["8", "4", "51", "3 of 12"]
  if not has_room { return }
  for tab in [first, second] {
    reload(tab)
    expect tab.is_visible("Harvest 8, evening 4") and standing(tab) == ["8", "4", "51", "3 of 12"]
  }
}

test "it goes ahead if that evening's tab is closed, and the evening isn't offered again" {
  (first, second) = link_in_an_unsaved_evening()
  first.close()
  for _ in 0..2 {
    expect comes_to_show(second, "Harvest 7, evening 1")
    expect standing(second) == ["7", "1", "0", "0 of 12"]
    reload(second)
  }
}

test "between evenings it gives way to one that's begun in another tab, and both show that" {
  first = helpers.open_with_record(helpers.finished_week)
  fill_storage(first)
  first.click("Long harvest")
  first.type("Harvest number", "8")
  first.click("Begin")
  if each(true, false) { make_room(first) }
  second = open_game("/?harvest=7")
  expect [first, second].all(tab => comes_to_show(tab, "Harvest 7, evening 1"))
  first.click("Set off")
  expect comes_to_show(second, "Evening 1 is being driven in another tab")
}
