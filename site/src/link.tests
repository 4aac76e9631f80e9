import json
import ./helpers { harvest_text }

const starred = Record { best: Map.of([21], bales => ("sunday", bales)) }

fn harvest_at(evening: Int, score: Int, lost: Int, stage: Str) -> LongHarvest {
  json.decode<LongHarvest>(harvest_text(8, evening, score, lost, stage: stage))
}

test "a link asks only about an unfinished harvest that's past evening 1" {
  expect step_for(7, starred, none) == :begin(7)
  expect step_for(7, starred, harvest_at(1, 0, 0, "waiting")) == :begin(7)
  expect step_for(7, starred, harvest_at(2, 6, 9, "waiting")) == :ask(7)
  expect step_for(7, starred, harvest_at(2, 15, 18, each("ended", "given_up"))) == :begin(7)
}

test "a bad number comes before a missing star, and that before the question" {
  under_way = harvest_at(3, 30, 3, "waiting")
  expect step_for(none, each(starred, Record {}), under_way) == :no_good
  expect step_for(7, Record {}, under_way) == :needs_star(7)
}

test "a link waits for an evening that's being driven, and then asks unless that was given up" {
  var driven = each(LongHarvest(8), harvest_at(3, 30, 3, "waiting"))
  driven.set_off("page", 8, driven.evening)
  expect step_for(7, starred, driven) == :wait(7)
  expect step_for(7, starred, harvest_at(1, 0, 15, "ended"), has_waited: true) == :ask(7)
  expect step_for(7, starred, harvest_at(1, 0, 15, "given_up"), has_waited: true) == :begin(7)

  // The site's data was cleared while the link waited.
  expect step_for(7, starred, none, has_waited: true) == :ask(7)
}
