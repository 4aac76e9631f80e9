// Stars and best scores that couldn't be saved at first.
import test_tabs { BrowserTab, css, role }
import ./helpers {
  bales, fill_storage, finish, give_up, make_room, open_game, open_with_record,
  play_like_the_carter, reload, resume_harvest,
}
import ./week { Day }

with test_tabs

const best_key = "hay-past-the-cat.best"

fn win(tab: BrowserTab, day: Day) {
  tab.click("{day.title}, 0 stars")
  tab.click("Set off")
  play_like_the_carter(tab, day)
}

fn clear_site_data(tab: BrowserTab, is_heard: Bool) {
  for key in tab.stored_keys(:local) { tab.store(:local, key, none, is_heard: is_heard) }
}

test "stars that couldn't be saved go with the next result, though another tab has saved since" {
  set_time_limit(3m)
  first = open_game()
  fill_storage(first)
  win(first, :monday)
  expect first.texts(role(:alert)) == ["Your stars couldn’t be saved."]
  make_room(first)
  second = open_game()
  second.click("Set off")
  finish(second)
  expect bales(second) == ["0", "6", "9"]
  second.close()
  win(first, :tuesday)
  expect first.texts(role(:alert)) == []
  reload(first)
  expect ["Monday, 3 stars", "Tuesday, 3 stars", "Wednesday, 0 stars"].all(
    day => first.is_enabled(day)
  )
}

test "so do they after the site's data has been cleared, with those that had been saved" {
  set_time_limit(3m)
  tab = open_with_record(`{"best":{"monday":15}}`)
  fill_storage(tab)
  win(tab, :tuesday)
  expect tab.texts(role(:alert)) == ["Your stars couldn’t be saved."]
  clear_site_data(tab, is_heard: each(true, false))
  win(tab, :wednesday)
  for _ in 0..2 {
    expect tab.texts(role(:alert)) == [] and tab.count(css(".week .earned")) == 9
    expect Day.all[..3].all(day => tab.is_enabled("{day.title}, 3 stars"))
    reload(tab)
  }
}

fn set_off_and_give_up(tab: BrowserTab) {
  tab.click("Set off")
  tab.press("p")
  give_up(tab)
}

test "a best score that couldn't be saved goes with the next result, even one of 0" {
  tab = resume_harvest(8, evening: 3, score: 30, lost: 3)
  tab.set_storage_full(true)
  set_off_and_give_up(tab)
  tab.set_storage_full(false)
  tab.store(:local, best_key, `{"score":15,"number":7}`)
  tab.click("Harvest 8 again")
  set_off_and_give_up(tab)
  expect tab.texts(role(:alert)) == []
  reload(tab)
  expect tab.texts(css(".scores"))
    == ["You scored 0, with 15 lost. Your best is 30, from harvest 8."]
}
