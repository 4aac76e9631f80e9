// Where each bale goes once its wagon has left the road: onto a rick, or all over the meadow.
import random
import ../game { Game }
import ../wagon { Wagon }
import ./blend { Place, ease }
import ../valley

// `since` is how many seconds ago it happened.
pub data Ending { index: Int, since: F64 = 0.0 }

// The wagons that have left the road, in the order in which they did.
pub data Aftermath { endings: List<Ending> = [] }

pub data Bale { place: Place, turn: F64, size: F64 }

pub const flight_seconds = 0.9

// A rick is a pyramid this many bales wide, which holds the most that any road brings.
const rick_base = 7
const rick_bale_size = 0.8

pub fn Aftermath.follow(edit self, game: Game, seconds: F64) {
  for edit ending in @endings { ending.since += seconds }
  for index, wagon in game.wagons {
    if wagon.fate != :rolling and not @endings.any(ending => ending.index == index) {
      @endings.push(Ending { index })
    }
  }
}

pub fn Aftermath.delivered_bales(self, game: Game) -> List<Bale> {
  var bales = List<Bale>(), stacked = Map<Int, Int>()
  for ending in @endings {
    wagon = game.wagons[ending.index]
    if wagon.fate != :home { continue }
    foot = wagon.road.point_at(1150)
    for number in 0..wagon.load.bales {
      edit count = stacked.get_or_insert(foot.y, 0)
      slot = stack_slot(count, rick_base)
      to = Place.of(foot).moved(slot.x * rick_bale_size, slot.y * rick_bale_size - 17.0)
      share = ease((ending.since - 0.08 * F64(number)) / 0.5)
      bales.push(Bale {
        place: thrown(top_of(wagon), to, 34.0, share),
        turn: 0.0,
        size: rick_bale_size,
      })

      count += 1
    }
  }

  bales
}

pub fn Aftermath.scattered_bales(self, game: Game) -> List<Bale> {
  @endings.filter(ending => game.wagons[ending.index].fate == :batted).flat_map(ending => {
    wagon = game.wagons[ending.index]
    share = min(ending.since / flight_seconds, 1.0)
    List.filled_by(wagon.load.bales, number => {
      var rng = random.stream(ending.index, number)
      across = 340.0 * ((F64(number) + rng.float()) / F64(wagon.load.bales) - 0.5)
      to = on_the_meadow(Place.of(wagon.place()).moved(across, 22.0 + 30.0 * rng.float()))
      place = thrown(top_of(wagon), to, 110.0 + 120.0 * rng.float(), share)
      Bale { place, turn: share * (5.0 + 6.0 * rng.float()), size: 1.0 }
    })
  })
}

fn top_of(wagon: Wagon) -> Place { Place.of(wagon.place()).moved(-8, -28) }

// Whatever is batted stays in the picture, so that it can be counted.
pub fn on_the_meadow(place: Place) -> Place {
  Place {
    x: place.x.clamp(14.0, F64(valley.fence_x) - 30.0),
    y: min(place.y, F64(valley.height) - 12.0),
  }
}

pub fn thrown(from: Place, to: Place, height: F64, share: F64) -> Place {
  from.toward(to, share).moved(0, -4.0 * height * share * (1.0 - share))
}

// Where a pyramid's bale goes, measured from the middle of its foot. They fill it row by row.
pub fn stack_slot(number: Int, base: Int) -> Place {
  var row = 0, column = number
  while column >= max(base - row, 1) {
    column -= max(base - row, 1)
    row += 1
  }

  Place { x: (F64(column) - F64(max(base - row, 1) - 1) / 2.0) * 16.0, y: -6.0 - F64(row) * 11.5 }
}
