import test_tabs { becomes_true, css, role, wait }
import ./helpers {
  bales, daylight, finish, finished_week, is_blowing, open_game, open_with_record,
  play_like_the_carter, play_rhythm, start_day, start_game, stored,
}
import ./week { Day }

with test_tabs

test "a lost evening is accounted for, and opens nothing" {
  set_time_limit(3m)
  tab = start_game()
  finish(tab)
  expect tab.is_visible("The cat wins this one") and bales(tab) == ["0", "6", "9"]
  expect tab.is_visible("6 bales delivered, and 9 batted away.")
  expect tab.count(css(".goals .earned")) == 0 and tab.is_disabled("Tuesday, locked")
  expect tab.texts(css(".notice button")) == ["Try again", "Watch the old carter"]
  tab.click("Try again")
  expect bales(tab) == ["15", "0", "0"]
}

test "a result is kept even if the player starts again before its card shows" {
  set_time_limit(3m)
  tab = start_game()
  expect becomes_true(40s, () => tab.is_visible("That’s the last of the hay."))
  tab.press("r")
  expect stored(tab, :record) == `{"best":{"monday":6}}`
}

test "a result is kept once the last hay is home, though the cat is still in the air" {
  set_time_limit(3m)
  tab = open_with_record(`{"best":{"monday":9}}`)
  tab.click("Set off")

  // This is Tuesday. The last hay gets home at 23.2 s, and the cat lands at 24.1 s.
  wait(23_700ms)
  expect bales(tab) == ["0", "6", "12"]
  tab.press("r")
  expect stored(tab, :record) == `{"best":{"monday":9,"tuesday":6}}`
}

test "a won evening earns its stars and opens the next, even after a reload" {
  set_time_limit(3m)
  tab = start_game()
  play_like_the_carter(tab, :monday)
  expect tab.is_visible("Every bale is home!") and tab.count(css(".goals .earned")) == 3
  tab.click("On to Tuesday")
  expect tab.is_visible("Tuesday: Heavy going") and bales(tab) == ["18", "0", "0"]
  tab.reload()
  expect tab.is_visible("Tuesday: Heavy going") and tab.is_enabled("Monday, 3 stars")
  expect tab.is_disabled("Wednesday, locked")
}

test "one star and two each have their own verdict" {
  set_time_limit(3m)
  tab = start_game()
  play_rhythm(tab, 500ms, 1500ms)
  expect tab.is_visible("Enough to get by")
  expect tab.is_visible("9 bales delivered, and 6 batted away.")
  expect tab.texts(css(".notice button")) == ["On to Tuesday", "Try again"]
  tab.click("Try again")
  play_rhythm(tab, 300ms, 1s)
  expect tab.is_visible("A good evening’s work")
  expect tab.is_visible("12 bales delivered, and 3 batted away.")
}

test "a star on Sunday ends the week, even with hay still on the road" {
  set_time_limit(3m)
  tab = start_day(:sunday)
  play_rhythm(tab, 500ms, 1s)
  expect tab.is_visible("Harvest home! The week is done")
  expect tab.is_visible(
    "21 bales delivered, and 0 batted away. Night fell with 15 still on the road."
  )
  expect tab.texts(css(".notice button"))
    == ["On to the long harvest", "Try again", "Watch the old carter"]
}

test "night strands the hay, a held Space doesn't skip the result, and the best is kept" {
  set_time_limit(3m)
  tab = open_with_record(`{"best":{"monday":15,"tuesday":15}}`)
  tab.click("Tuesday, 2 stars")
  tab.click("Set off")
  tab.key_down("space")
  finish(tab)
  tab.key_repeat("space")
  tab.key_up("space")
  expect tab.is_visible(
    "0 bales delivered, and 0 batted away. Night fell with 18 still on the road."
  )
  expect tab.is_visible("Tuesday, 2 stars")
}

test "a briefing shows the day's goals, and those already met" {
  tab = open_with_record(`{"best":{"monday":12}}`)
  tab.click("Monday, 2 stars")
  expect tab.texts(css(".goals li")) == ["9 bales", "12 bales", "15 bales"]
  expect tab.texts(css(".goals .earned")) == ["9 bales", "12 bales"]
}

test "Wednesday's briefing says that a steady beat won't do, and what to watch for" {
  tab = open_with_record(`{"best":{"monday":9,"tuesday":9}}`)
  expect tab.is_visible("Wednesday: Barn to barn") and daylight(tab) == "35 s"
  advice = "A steady beat will no longer do. Watch the rings over the hay"
  expect tab.has_text(css(".notice"), advice)
}

test "a record of every bale has every day open, with its three stars" {
  tab = open_with_record(
    `{"best":{"monday":15,"tuesday":18,"wednesday":21,"thursday":21,"friday":21,"saturday":27,"sunday":36}}`
  )
  for day in Day.all { expect tab.is_enabled("{day.title}, 3 stars") }
  expect tab.count(css(".week .earned")) == 21
}

test "choosing another day abandons the evening" {
  tab = open_with_record(`{"best":{"monday":9}}`)
  tab.click("Set off")
  wait(2s)
  tab.click("Monday, 1 star")
  expect tab.is_visible("Monday: The first load") and bales(tab) == ["15", "0", "0"]
}

test "a record that can't be read starts the week afresh" {
  tab = open_with_record("not a record")
  expect tab.is_visible("Monday: The first load") and tab.is_disabled("Tuesday, locked")
}

test "the carter gets the hay home, but earns the player nothing" {
  set_time_limit(3m)
  tab = open_game()
  tab.click("Watch the old carter")
  wait(1800ms)
  expect is_blowing(tab) and tab.is_disabled("Horn")

  // Pressing on the valley doesn't put him off.
  tab.finger_down(css("canvas"), 500.0, 300.0)
  expect becomes_true(35s, () => bales(tab) == ["0", "15", "0"])
  wait(2s)
  expect tab.is_visible("Set off") and tab.is_visible("Monday, 0 stars")
}

test "the player can take over from the carter, with a fresh evening" {
  tab = open_game()
  tab.click("Watch the old carter")
  wait(3s)
  tab.press("space")
  expect tab.is_focused("Horn") and daylight(tab) == "75 s"
  wait(1800ms)
  expect not is_blowing(tab)
}

test "a cart that the cat catches comes off the count, and scatters nothing" {
  set_time_limit(3m)
  tab = open_game()
  tab.click("Watch the old carter")
  going = "It’s going for a cart. Blow to save the cart, or let the cat have it."
  expect becomes_true(20s, () => tab.is_visible(going))
  expect tab.attribute(css(".remark"), "data-tone") == "good"
  expect becomes_true(20s, () => tab.is_visible("It’s playing with the cart. Let everything run!"))
  expect tab.texts(css(".carts dd")) == ["4"] and bales(tab)[2] == "0"
}

test "studying a valley names the hay that's out of the picture, and leads back to the briefing" {
  tab = open_with_record(`{"best":{"monday":9,"tuesday":9}}`)
  tab.click("Study the valley")
  expect tab.texts(css(".remark")) == ["Still in the fields: 2 hay wagons and 2 wains."]
  expect not tab.is_visible("Wednesday: Barn to barn") and tab.is_focused("Set off")
  tab.click("Back")
  expect tab.is_visible("Wednesday: Barn to barn") and tab.texts(css(".remark")) == [""]
}

test "the hay that's still in the fields is counted by its kind, in the singular for one" {
  tab = open_with_record(finished_week)
  for (day, hay) in [
    ("Monday, 3 stars", "4 hay wagons"),
    ("Tuesday, 3 stars", "1 hay wagon and 1 wain"),
    ("Sunday, 1 star", "3 hay wagons and 3 wains"),
  ] {
    tab.click(day)
    tab.click("Study the valley")
    expect tab.texts(css(".remark")) == ["Still in the fields: {hay}."]
  }
}
