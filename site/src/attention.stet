// What the cat looks at, and how its interest grows and fades.
import ./valley { Barn }
import ./wagon { Interest, Wagon, full_interest }

// Interest in a wagon that the cat isn't watching would fade from full in 24 seconds.
const fading = 70

pub fn is_seen_moving(wagon: Wagon, barns: [Barn], eye_x: Int) -> Bool {
  claim result == (wagon.fate == :rolling and wagon.speed > 0 and is_in_view(wagon, barns, eye_x))

  place = wagon.place()
  wagon.fate == :rolling
    and wagon.speed > 0
    and valley.is_in_valley(place)
    and not valley.is_hidden(place, barns, eye_x)
}

// The wagon is between the fields and the yard, and no barn is in the way.
pub spec fn is_in_view(wagon: Wagon, barns: [Barn], eye_x: Int) -> Bool {
  0 <= wagon.place().x < valley.fence_x
    and every barn in barns { not valley.blocks_sight(barn, wagon.place(), eye_x) }
}

// The wagon that moves most temptingly of those that the cat can see. The first wins a tie.
pub fn choose(wagons: [Wagon], barns: [Barn], eye_x: Int) -> Int? {
  claim (result is none) == (not wagons.any(wagon => is_seen_moving(wagon, barns, eye_x)))
  claim if result is some(chosen) { is_most_tempting(chosen, wagons, barns, eye_x) }

  var best: Int? = none
  for index, wagon in wagons {
    if not is_seen_moving(wagon, barns, eye_x) { continue }
    if best is some(rival) and wagons[rival].temptation() >= wagon.temptation() { continue }
    best = index
  }

  best
}

pub spec fn is_most_tempting(chosen: Int, wagons: [Wagon], barns: [Barn], eye_x: Int) -> Bool {
  0 <= chosen < wagons.size
    and is_seen_moving(wagons[chosen], barns, eye_x)
    and every other in wagons {
      if is_seen_moving(other, barns, eye_x) { other.temptation() <= wagons[chosen].temptation() }
    }
}

// The cat looks at the most tempting motion that it can see, and only at nothing if there's none.
pub spec fn is_right_gaze(gaze: Int?, wagons: [Wagon], barns: [Barn], eye_x: Int) -> Bool {
  opaque
  match gaze {
    some(target) => is_most_tempting(target, wagons, barns, eye_x)
    none => every wagon in wagons { not is_seen_moving(wagon, barns, eye_x) }
  }
}

// The cat has only one gaze, so a cart that holds it lets every other wagon be forgotten.
pub fn next_interest(wagon: Wagon, is_watched: Bool) -> Interest {
  claim if not is_watched { result < wagon.interest or result == 0 }
  claim if is_watched {
    result == min(wagon.interest + wagon.temptation(), full_interest)
  }

  change = if is_watched { wagon.temptation() } else { -fading }
  (wagon.interest + change).clamp(0, full_interest)
}

pub fn with_interest(wagons: [Wagon], gaze: Int?) -> List<Wagon> {
  claim result.size == wagons.size
  claim every i in 0..wagons.size {
    result[i] == Wagon { ..wagons[i], interest: next_interest(wagons[i], gaze == i) }
  }

  List.filled_by(wagons.size, i => Wagon {
    ..wagons[i],
    interest: next_interest(wagons[i], gaze == i),
  })
}

// The cat's interest in a wagon makes no difference to how that looks.
pub proof fn interest_leaves_the_gaze(
  gaze: Int?,
  before: [Wagon],
  after: [Wagon],
  barns: [Barn],
  eye_x: Int,
) {
  require gaze == choose(before, barns, eye_x) and after == with_interest(before, gaze)
  claim is_right_gaze(gaze, after, barns, eye_x)
}
