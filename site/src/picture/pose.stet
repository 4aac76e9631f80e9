// Where the parts of the cat are at each moment of a pounce.
import math { pi }
import ../cat
import ../game { Game }
import ../valley { Point }
import ./blend { Place, ease, mix, share_of }

// `side` is 1 when the body lies to the right of the head, and -1 when it lies to the left.
// `paws` is the point between the front paws, which are `spread` to each side of it.
// `crouch` goes from 0 to 1 as the cat sinks into a crouch.
pub data Pose {
  head: Place,
  haunch: Place,
  hind_paw: Place,
  paws: Place,
  spread: F64,
  side: F64,
  crouch: F64 = 0.0,
  height: F64 = 0.0,
}

pub fn of(game: Game, seconds: F64) -> Pose {
  (perch, ticks) = (game.eye_x(), game.cat.ticks)
  match game.cat.mood {
    :watching => lying(perch, seconds)
    :crouching(_, _) =>
      lying(perch, seconds).toward(crouched(perch, ticks), ease(share_of(ticks, 14)))
    :leaping(spot, _) => {
      share = share_of(ticks + 1, cat.leap_ticks)
      crouched(perch, 0).toward(landed(spot, perch), share).lifted(70.0 * (pi * share).sin())
    }
    :pawing(spot, _) => landed(spot, perch)
    :returning(spot) => {
      share = ease(share_of(ticks, cat.return_ticks))
      from = landed(spot, game.perch_after(game.cat.pounces - 1))
      from.toward(lying(perch, seconds), share).lifted(26.0 * (pi * share).sin())
    }
  }
}

// The body lies toward the middle of the valley, so that the tail stays in the picture.
fn side_at(perch: Int) -> F64 {
  if perch > 600 { -1.0 } else { 1.0 }
}

fn lying(perch: Int, seconds: F64) -> Pose {
  (x, side) = (F64(perch), side_at(perch))
  Pose {
    head: Place { x, y: F64(valley.eye_y) },
    haunch: Place { x: x + side * 300.0, y: 184.0 + 2.0 * (seconds * 1.8).sin() },
    hind_paw: Place { x: x + side * 244.0, y: 256.0 },
    paws: Place { x, y: 256.0 },
    spread: 52.0,
    side,
  }
}

fn crouched(perch: Int, ticks: Int) -> Pose {
  pose = lying(perch, 0.0)
  wiggle = 9.0 * (F64(ticks) / 2.2).sin()
  Pose {
    ..pose,
    head: pose.head.moved(0, 30),
    paws: pose.paws.moved(0, 24),
    haunch: pose.haunch.moved(wiggle - pose.side * 70.0, -52),
    spread: 76.0,
    crouch: 1.0,
  }
}

fn landed(spot: Point, perch: Int) -> Pose {
  paws = Place.of(spot)
  side = if spot.x > perch + 150 {
    -1.0
  } else if spot.x < perch - 150 {
    1.0
  } else {
    side_at(perch)
  }

  Pose {
    head: paws.moved(0, -138),
    haunch: paws.moved(side * 180.0, -184),
    hind_paw: paws.moved(side * 176.0, -66),
    paws,
    spread: 27.0,
    side,
  }
}

// Roughly whether the cat is in the way of something on the ground.
pub fn Pose.covers(self, place: Place) -> Bool {
  min(@head.x, @haunch.x) - 110.0 < place.x < max(@head.x, @haunch.x) + 110.0
    and @haunch.y - 110.0 < place.y < @paws.y + 50.0
}

fn Pose.toward(self, other: Pose, share: F64) -> Pose {
  Pose {
    head: @head.toward(other.head, share),
    haunch: @haunch.toward(other.haunch, share),
    hind_paw: @hind_paw.toward(other.hind_paw, share),
    paws: @paws.toward(other.paws, share),
    spread: mix(@spread, other.spread, share),
    side: mix(@side, other.side, share),
    crouch: mix(@crouch, other.crouch, share),
  }
}

fn Pose.lifted(self, height: F64) -> Pose { Pose { ..self, height } }
