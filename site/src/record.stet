// The most bales that the player has brought home on each day, and the days that this opens.
import json { Json }
import ./week { Day }

// The days are kept by name, so that a record survives a change to the week.
pub data Record { best: Map<Text, Int> = Map() }

Record is Json

pub fn Record.best_on(self, day: Day) -> Int { @best.get(day.name) else 0 }

pub fn Record.stars_on(self, day: Day) -> Int { day.stars_for(@best_on(day)) }

pub fn Record.note(edit self, day: Day, delivered: Int) {
  claim @best_on(day) == max(old @best_on(day), delivered)
  claim every other: Day { other == day or @best_on(other) == old @best_on(other) }

  if delivered > @best_on(day) { @best[day.name] = delivered }
}

// One star opens the next day.
pub fn Record.is_open(self, day: Day) -> Bool {
  day == :monday or @stars_on(Day.all[Int(day) - 1]) > 0
}

pub fn Record.is_long_harvest_open(self) -> Bool { @stars_on(:sunday) > 0 }

// The day to offer first: the first without a star, or else the first that could be bettered.
pub fn Record.day_to_play(self) -> Day {
  Day.all.first_where(day => @stars_on(day) == 0)
    else Day.all.first_where(day => @stars_on(day) < 3)
    else :monday
}

pub fn Record.merged(self, other: Record) -> Record {
  claim every day: Day {
    result.best_on(day) == max(@best_on(day), other.best_on(day))
  }

  var both = copy self
  for day in Day.all { both.note(day, other.best_on(day)) }
  both
}
