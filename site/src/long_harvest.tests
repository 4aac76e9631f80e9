fn after(number: HarvestNumber, deliveries: [Int]) -> LongHarvest {
  var harvest = LongHarvest(number)
  for delivered in deliveries {
    harvest.set_off("page", number, harvest.evening)
    harvest.settle("page", delivered)
  }

  harvest
}

fn figures(harvest: LongHarvest) -> (Int, Int, Int, Stage) {
  (harvest.evening, harvest.score, harvest.lost, harvest.stage)
}

test "the harvest goes on with 9 lost and ends with 12, and its last deliveries count" {
  expect figures(after(7, [12, 12, 21])) == (4, 45, 9, :waiting)
  expect figures(after(7, [12, 12, 21, 21])) == (4, 66, 12, :ended)
  expect figures(after(7, [0])) == (1, 0, 15, :ended)
}

test "there's no last evening" {
  deliveries = List.filled_by(500, i => min(15 + 3 * i, 36))
  expect figures(after(7, deliveries)) == (501, 17_916, 0, :waiting)
}

test "giving up loses the whole evening, and ends the harvest" {
  var harvest = after(7, [15, 18])
  expect harvest.give_up("page") fails OutOfTurn {}
  harvest.set_off("page", 7, 3)
  harvest.give_up("page")
  expect figures(harvest) == (3, 33, 21, :given_up)
  expect harvest.settle("page", 21) fails OutOfTurn {}
  expect harvest.set_off("page", 7, 3) fails OutOfTurn {}
}

test "an evening is driven by one page, once" {
  var harvest = after(7, [15])
  expect harvest.set_off("left", 8, 2) fails OutOfTurn {}
  harvest.set_off("left", 7, 2)
  expect harvest.set_off("right", 7, 2) fails OutOfTurn {}
  expect harvest.settle("right", 18) fails OutOfTurn {}
  harvest.settle("left", 18)
  expect harvest.settle("left", 18) fails OutOfTurn {}
  expect harvest.set_off("right", 7, 2) fails OutOfTurn {}
  expect figures(harvest) == (3, 33, 0, :waiting)
}

test "the best rises, and a tie keeps the older" {
  expect best_after(none, after(7, [0])) is none
  best = best_after(none, after(7, [15, 18]))
  expect best == Best { score: 33, number: 7 }
  expect best_after(best, after(8, each([15], [15, 18]))) == best
  expect best_after(best, after(8, [15, 18, 3])) == Best { score: 36, number: 8 }
}

test "a number is whole, and from 1 to 9999" {
  expect ["1", "9999", " 42 ", "007"].map(typed => read_number(typed) else -1) == [1, 9999, 42, 7]
  expect read_number(each("0", "10000", "-3", "2.5", "pram", "", " ", "1e3", "7 7")) is none
  expect read_number("9".repeat(30)) is none
}

test "a saved harvest whose figures don't add up can't be read" {
  saved = `{"number":7,"evening":3,"score":30,"lost":3,"stage":"waiting"}`
  expect json.encode(after(7, [15, 15])) == saved
  expect json.try_decode<LongHarvest>(saved) == after(7, [15, 15])
  (sound, damaged) = each(
    (`"number":7`, `"number":0`),
    (`"evening":3`, `"evening":0`),
    (`"evening":3`, `"evening":4`),
    (`"evening":3`, `"evening":9223372036854775807`),
    (`"score":30`, `"score":33`),
    (`"score":30,"lost":3`, `"score":36,"lost":-3`),
    (`"score":30,"lost":3`, `"score":21,"lost":12`),
    (`"waiting"`, `"ended"`),
    (`,"lost":3`, ""),
  )
  expect json.try_decode<LongHarvest>(saved.replace(sound, damaged)) is none
}
