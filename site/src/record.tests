test "a star opens the next day and no other" {
  var record = Record {}
  record.note(:monday, 6)
  expect Day.all.filter(day => record.is_open(day)) == [:monday]
  record.note(:monday, 9)
  expect Day.all.filter(day => record.is_open(day)) == [:monday, :tuesday]
  expect record.day_to_play() == :tuesday
}

test "after the whole week, the first day that lacks a star is offered" {
  var record = Record {}
  for day in Day.all {
    record.note(day, if day == :friday { 18 } else { day.bales() })
  }

  expect record.day_to_play() == :friday
  record.note(:friday, 21)
  expect record.day_to_play() == :monday
}
