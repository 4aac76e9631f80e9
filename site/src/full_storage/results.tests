// Stars, best scores and sound settings that couldn't be saved at first.
import json
import random
import test_tabs { BrowserTab, css, role }
import ../helpers {
  Kept, bales, fill_storage, finish, finished_week, harvest_text, make_room, open_game,
  open_with_record, play_like_the_carter, play_rhythm, reload, resume_harvest, scores,
  set_off_and_give_up, start_game, store, stored, visit,
}
import ../long_harvest { Best }
import ../record { Record }
import ../week { Day }

with test_tabs

fn win(tab: BrowserTab, day: Day) {
  tab.click("{day.title}, 0 stars")
  tab.click("Set off")
  play_like_the_carter(tab, day)
}

fn clear_site_data(tab: BrowserTab, is_heard: Bool) {
  for key in tab.stored_keys(:local) { tab.store(:local, key, none, is_heard: is_heard) }
}

test "the week goes on when the browser won't save" {
  set_time_limit(3m)
  tab = start_game()
  tab.set_storage_full(true)
  play_like_the_carter(tab, :monday)
  expect tab.is_enabled("Monday, 3 stars") and tab.is_enabled("Tuesday, 0 stars")
}

test "the page says just what couldn't be saved, until it has been" {
  set_time_limit(3m)
  tab = start_game()
  tab.set_storage_full(true)
  expect tab.texts(role(:alert)) == []
  tab.press("m")
  expect tab.texts(role(:alert)) == ["Your sound setting couldn’t be saved."]
  play_like_the_carter(tab, :monday)
  expect tab.texts(role(:alert)) == ["Your stars and sound setting couldn’t be saved."]
  tab.set_storage_full(false)
  tab.press("m")
  expect tab.texts(role(:alert)) == ["Your stars couldn’t be saved."]

  // The next result that's saved takes Monday's with it.
  tab.click("On to Tuesday")
  tab.click("Set off")
  finish(tab)
  expect tab.texts(role(:alert)) == []
  expect stored(tab, :record) == `{"best":{"monday":15,"tuesday":6}}`
}

test "stars that couldn't be saved go with the next result, though another tab has saved since" {
  set_time_limit(3m)
  first = open_game()
  fill_storage(first)
  win(first, :monday)
  expect first.texts(role(:alert)) == ["Your stars couldn’t be saved."]
  make_room(first)
  second = open_game()
  second.click("Set off")
  finish(second)
  expect bales(second) == ["0", "6", "9"]
  second.close()
  win(first, :tuesday)
  expect first.texts(role(:alert)) == []
  reload(first)
  expect ["Monday, 3 stars", "Tuesday, 3 stars", "Wednesday, 0 stars"].all(
    day => first.is_enabled(day)
  )
}

test "after the site's data is cleared, the next result saves every star that's shown" {
  set_time_limit(3m)
  tab = open_with_record(`{"best":{"monday":15}}`)
  fill_storage(tab)
  win(tab, :tuesday)
  expect tab.texts(role(:alert)) == ["Your stars couldn’t be saved."]
  clear_site_data(tab, is_heard: each(true, false))
  win(tab, :wednesday)
  for _ in 0..2 {
    expect tab.texts(role(:alert)) == [] and tab.count(css(".week .earned")) == 9
    expect Day.all[..3].all(day => tab.is_enabled("{day.title}, 3 stars"))
    reload(tab)
  }
}

test "a result that betters nothing still saves the stars that are shown" {
  set_time_limit(3m)
  tab = open_with_record(`{"best":{"monday":15}}`)
  tab.click("Monday, 3 stars")
  tab.click("Set off")
  store(tab, :record, if each(true, false) { "pram" } else { none }, is_heard: false)
  finish(tab)
  expect stored(tab, :record) == `{"best":{"monday":15}}`
}

test "a best score that couldn't be saved goes with the next result, even one of 0" {
  tab = resume_harvest(8, evening: 3, score: 30, lost: 3)
  tab.set_storage_full(true)
  set_off_and_give_up(tab)
  tab.set_storage_full(false)

  // Another tab saves a lower score, or a tie that's newer.
  store(tab, :best, json.encode(Best { score: each(15, 30), number: 7 }))
  tab.click("Harvest 8 again")
  set_off_and_give_up(tab)
  expect tab.texts(role(:alert)) == []
  reload(tab)
  expect scores(tab) == "You scored 0, with 15 lost. Your best is 30, from harvest 8."
}

test "a best score that alone couldn't be saved is named, and is saved at the next setting off" {
  set_time_limit(3m)
  tab = open_with_record(finished_week)
  store(tab, :harvest, harvest_text(7, evening: 1, score: 0, lost: 0))

  // Setting off puts the page's name in the harvest's text, which takes the last of the room.
  fill_storage(tab, room: 40)
  visit(tab, "/?harvest=7")
  tab.click("Set off")
  expect tab.texts(role(:alert)) == []
  play_rhythm(tab, 300ms, 1s)

  // The text is shorter again, but not by enough for the best score.
  expect stored(tab, :harvest) == harvest_text(7, evening: 2, score: 15, lost: 0)
  expect tab.texts(role(:alert)) == ["Your best score couldn’t be saved."]
  make_room(tab)
  tab.click("On to evening 2")
  tab.click("Set off")
  expect tab.texts(role(:alert)) == [] and stored(tab, :best) == `{"score":15,"number":7}`
}

// What may become of a saved value between two of a tab's results.
type Meddling = left_alone | saved_elsewhere | removed | damaged

// `theirs` is what another tab would save. The tab may or may not hear of it.
fn meddle(tab: BrowserTab, kept: Kept, theirs: Str, edit rng: random.Rng) {
  is_heard = rng.chance(0.5)
  match Meddling.all[rng.below(Meddling.all.size)] {
    :left_alone => {}
    :saved_elsewhere => store(tab, kept, theirs, is_heard: is_heard)
    :removed => store(tab, kept, none, is_heard: is_heard)
    :damaged => store(tab, kept, "pram", is_heard: is_heard)
  }
}

fn saved_record(tab: BrowserTab) -> Record {
  json.try_decode<Record>(stored(tab, :record) else "") else Record {}
}

fn stars_shown(tab: BrowserTab, day: Day) -> Int {
  tab.count(css(".week button:nth-child({Int(day) + 1}) .earned"))
}

test "a result for which there's room saves each day's most stars, shown or saved, whatever came before" {
  set_time_limit(5m)
  tab = open_game()
  var rng = random.new(each(1, 2))
  for played in Day.all {
    has_room = Int(played) % 3 != 0 or played == :sunday
    tab.set_storage_full(not has_room)
    tab.click(css(".week button:nth-child({Int(played) + 1})"))
    var theirs = saved_record(tab)
    theirs.note(played.next() else :monday, 15)
    meddle(tab, :record, json.encode(theirs), edit rng)
    before = Day.all.map(day => max(stars_shown(tab, day), saved_record(tab).stars_on(day)))
    tab.click("Set off")
    play_like_the_carter(tab, played)
    expect tab.texts(role(:alert)) == if has_room { [] } else { ["Your stars couldn’t be saved."] }
    for day in Day.all {
      stars = if day == played { 3 } else { before[Int(day)] }
      expect not has_room or saved_record(tab).stars_on(day) == stars
    }
  }
}

fn saved_best(tab: BrowserTab) -> Int {
  json.try_decode<Best>(stored(tab, :best) else "")?.score else 0
}

fn best_shown(tab: BrowserTab) -> Int { tab.texts(css(".scores strong")).get(1)?.to_int() else 0 }

test "a result for which there's room saves the highest score, shown or saved, whatever came before" {
  set_time_limit(3m)
  tab = resume_harvest(8, evening: 3, score: 30, lost: 3)
  tab.set_storage_full(true)
  set_off_and_give_up(tab)
  var rng = random.new(1)
  for round in 0..30 {
    has_room = rng.chance(0.6)
    tab.set_storage_full(not has_room)
    meddle(tab, :best, json.encode(Best { score: 3 * (round + rng.below(9)), number: 7 }), edit rng)
    highest = max(best_shown(tab), saved_best(tab))
    tab.click("Harvest 8 again")
    set_off_and_give_up(tab)
    expect best_shown(tab) == highest
    expect not has_room or (saved_best(tab) == highest and tab.texts(role(:alert)) == [])
  }
}
