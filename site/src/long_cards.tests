import test_tabs { becomes_true, css, role, wait }
import ./helpers {
  bales, begin_harvest, daylight, drive_until, finish, finished_week, harvest_8_with_its_best,
  open_with_record, play_like_the_carter, play_rhythm, reload, resume_harvest, scores,
  set_off_and_give_up, standing, store, stored, win_evening,
}
import ./week { Day }

with test_tabs

test "one star on Sunday opens the long harvest, in a record from before it was added" {
  tab = open_with_record(finished_week)
  expect tab.is_enabled("Long harvest") and tab.is_enabled("Sunday, 1 star")
  for day in Day.all[..6] { expect tab.is_enabled("{day.title}, 3 stars") }
  store(tab, :record, finished_week.replace(`"sunday":21`, `"sunday":18`))
  reload(tab)
  expect tab.is_disabled("Long harvest, locked")
}

test "Sunday's result offers the long harvest, once Sunday has a star" {
  set_time_limit(3m)
  tab = open_with_record(finished_week.replace(`"sunday":21`, `"sunday":0`))
  tab.click("Set off")
  finish(tab)
  expect tab.texts(css(".notice button")) == ["Try again", "Watch the old carter"]
  tab.click("Try again")
  play_like_the_carter(tab, :sunday)
  expect tab.is_focused("On to the long harvest")
  tab.click("On to the long harvest")
  expect tab.is_visible("The long harvest")
}

test "a lost Sunday offers the long harvest if Sunday has a star already, but Space still tries again" {
  set_time_limit(3m)
  tab = open_with_record(finished_week)
  tab.click("Set off")
  finish(tab)
  expect tab.is_focused("Try again") and tab.is_enabled("On to the long harvest")
}

test "the page suggests a number at random, and takes 1 or 9999 in its place" {
  tab = open_with_record(finished_week)
  var suggestions = Set<Text>()
  for _ in 0..3 {
    tab.click("Long harvest")
    suggestions.add(tab.value("Harvest number"))
  }

  suggested = tab.value("Harvest number")
  tab.click("Begin")
  expect suggestions.size == 3 and standing(tab) == [suggested, "1", "0", "0 of 12"]
  for number in ["1", "9999"] {
    tab.click("New harvest")
    tab.type("Harvest number", number)
    tab.press("enter")
    expect standing(tab) == [number, "1", "0", "0 of 12"] and bales(tab) == ["15", "0", "0"]
  }
}

test "what isn't a harvest's number is refused in words, and typing it presses none of the game's keys" {
  tab = open_with_record(finished_week)
  for typed in ["0", "10000", "-3", "2.5", "pram", ""] {
    tab.click("Long harvest")
    expect tab.texts(role(:alert)) == []
    tab.type("Harvest number", typed)
    if typed == "pram" {
      for key in ["p", "r", "a", "m"] { tab.press_in("Harvest number", key) }
    }

    tab.click("Begin")
    expect tab.texts(role(:alert)) == ["That isn’t a whole number from 1 to 9999."]
    expect standing(tab) == [] and stored(tab, :harvest) is none
    expect tab.attribute("Sound", "aria-pressed") == "true"
  }
}

test "holding the horn all through the first evening ends the harvest with 15 lost" {
  set_time_limit(3m)
  tab = begin_harvest(7)
  expect tab.has_text(css(".notice"), "giving up, reloading or closing the page loses them all")
  tab.click("Set off")
  tab.key_down("space")
  finish(tab)
  tab.key_up("space")
  expect bales(tab) == ["15", "0", "0"] and daylight(tab) == "0 s"
  expect tab.is_visible("Harvest 7 is over") and standing(tab) == ["7", "1", "0", "15"]
  expect scores(tab) == "You scored 0, with 15 lost. Your best is still 0."
  tab.click("Harvest 7 again")
  expect tab.is_visible("Harvest 7, evening 1") and standing(tab) == ["7", "1", "0", "0 of 12"]
}

test "a harvest waits through the week and a reload, and the best rises with each evening" {
  set_time_limit(3m)
  tab = begin_harvest(7)
  win_evening(tab, 7, 1)
  expect tab.is_visible("Every bale is home!") and standing(tab) == ["7", "1", "15", "0 of 12"]
  expect stored(tab, :best) == `{"score":15,"number":7}`
  tab.click("On to evening 2")
  win_evening(tab, 7, 2)
  tab.click("Monday, 3 stars")
  tab.click("Set off")
  finish(tab)
  expect bales(tab) == ["0", "6", "9"] and standing(tab) == []
  reload(tab)
  expect tab.is_visible("Harvest 7, evening 3") and standing(tab) == ["7", "3", "33", "0 of 12"]
  expect stored(tab, :best) == `{"score":33,"number":7}`
  expect stored(tab, :record) == finished_week
}

test "an evening that brings the losses to 12 ends the harvest, and its deliveries count" {
  set_time_limit(3m)
  tab = resume_harvest(6, evening: 4, score: 45, lost: 9)
  tab.click("Set off")
  drive_until(tab, 6, 4, () => bales(tab)[1] == "21")
  tab.key_down("space")
  expect standing(tab) == ["6", "4", "45", "9 of 12"]
  finish(tab)
  expect bales(tab) == ["3", "21", "0"] and standing(tab) == ["6", "4", "66", "12"]
  expect scores(tab) == "You scored 66, with 12 lost. Your best is 66, from harvest 6."
}

test "a harvest goes on after a loss, and its last card tells of the evening until a reload" {
  set_time_limit(3m)
  tab = harvest_8_with_its_best()
  tab.click("Set off")
  play_rhythm(tab, 500ms, 1500ms)
  expect tab.is_visible("The harvest goes on") and standing(tab) == ["8", "3", "48", "6 of 12"]
  expect tab.is_visible("18 bales delivered, and 3 batted away.")
  tab.click("On to evening 4")
  expect tab.texts(css(".notice p"))[0].starts_with("Bring in 24 bales. The cat won’t lie still.")
  tab.click("Set off")
  play_rhythm(tab, 500ms, 1s)
  lines = css(".notice p:not(.copying)")
  score = "You scored 66, with 12 lost. Your best is 66, from harvest 8."
  expect tab.texts(lines) == [
    score,
    "This evening: 18 bales delivered, and 0 batted away. Night fell with 6 still on the road.",
  ]
  reload(tab)
  expect tab.texts(lines) == [score]
  expect stored(tab, :harvest) == `{"number":8,"evening":4,"score":66,"lost":12,"stage":"ended"}`
}

test "a harvest is only dropped once another has begun" {
  tab = resume_harvest(7, evening: 2, score: 12, lost: 3)
  tab.click("New harvest")
  expect tab.is_visible("A new one drops harvest 7, with its score of 12.")
  tab.click("Back")
  expect standing(tab) == ["7", "2", "12", "3 of 12"]
  tab.click("New harvest")
  tab.type("Harvest number", "8")
  tab.click("Begin")
  expect standing(tab) == ["8", "1", "0", "0 of 12"]
}

test "the carter drives only an evening that's been driven, wins it and changes no count" {
  set_time_limit(3m)
  tab = resume_harvest(7, evening: 4, score: 45, lost: 9)
  expect tab.texts(css(".notice button"))
    == ["Set off", "Study the valley", "New harvest", "Copy link"]
  tab.click("Set off")
  finish(tab)
  (card, tally, figures) = (tab.texts(css(".notice")), bales(tab), standing(tab))
  tab.click("Watch the old carter")
  tab.press("r")
  expect tab.texts(css(".notice button")) == ["Back"] and tab.is_disabled("Horn")
  expect becomes_true(55s, () => bales(tab) == ["0", "24", "0"])
  wait(4s)
  expect (tab.texts(css(".notice")), bales(tab), standing(tab)) == (card, tally, figures)
  expect stored(tab, :best) == `{"score":48,"number":7}`
}

test "the carter can be watched on an evening that was given up, and left at any time" {
  tab = begin_harvest(7)
  set_off_and_give_up(tab)
  tab.click("Watch the old carter")
  wait(1s)
  tab.press("p")
  expect tab.texts(css(".notice button")) == ["Carry on"]
  tab.click("Carry on")
  tab.click("Back")
  expect tab.is_visible("Harvest 7 is over") and standing(tab) == ["7", "1", "0", "15"]
}
