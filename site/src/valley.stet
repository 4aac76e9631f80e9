// The lie of the land, and what can be seen across it. Distances are in paces. The fields are on
// the left, home is on the right, and the cat lies along the top.
import ./loads { Load }

pub const width = 1200
pub const height = 720

// The rickyard's fence. Hay that crosses it is home, and the cat takes no notice of the yard.
pub const fence_x = 1090

// The cat may lie anywhere along the ridge, but its eyes are always this far down.
pub const eye_y = 150

pub data Point { x: Int, y: Int }

pub fn Point.is_within(self, distance: Int, of: Point) -> Bool {
  claim result == ((@x - of.x).power(2) + (@y - of.y).power(2) <= distance.power(2))

  (dx, dy) = (@x - of.x, @y - of.y)
  dx * dx + dy * dy <= distance * distance
}

// A barn blocks the view along its front wall, which runs from `left` to `right`.
// It stands in the valley, below the cat's eyes.
pub data Barn { left: Int, right: Int, y: Int } where y > eye_y

// Whether the straight line from the cat's eyes to `point` runs into this barn on the way.
pub fn Barn.hides(self, point: Point, eye_x: Int) -> Bool {
  claim result == blocks_sight(self, point, eye_x)

  if not (eye_y < @y < point.y) { return false }

  // Everything is multiplied by the point's depth, so that nothing has to be divided or rounded.
  depth = point.y - eye_y
  crossing = eye_x * depth + (point.x - eye_x) * (@y - eye_y)

  // This is the only share of the way at which the line is level with the wall.
  spec share = Share { part: @y - eye_y, whole: depth }
  prove is_on_wall(self, point, eye_x, share) == (@left * depth <= crossing <= @right * depth)
  @left * depth <= crossing <= @right * depth
}

// Some share of the way from the cat's eyes to `point`, the line of sight is on the barn's wall.
pub spec fn blocks_sight(barn: Barn, point: Point, eye_x: Int) -> Bool {
  opaque
  any share: Share { is_on_wall(barn, point, eye_x, share) }
}

// A fraction, which no rounding or overflow can touch.
spec data Share { part: Int, whole: Int }

spec fn is_on_wall(barn: Barn, point: Point, eye_x: Int, share: Share) -> Bool {
  (part, whole) = (share.part, share.whole)
  x = eye_x * (whole - part) + point.x * part
  y = eye_y * (whole - part) + point.y * part
  0 < part < whole and y == barn.y * whole and barn.left * whole <= x <= barn.right * whole
}

pub fn is_hidden(point: Point, barns: [Barn], eye_x: Int) -> Bool {
  claim result == any barn in barns { blocks_sight(barn, point, eye_x) }

  barns.any(barn => barn.hides(point, eye_x))
}

pub fn is_in_valley(point: Point) -> Bool { 0 <= point.x < fence_x }

// A road crosses the whole valley. `bends` has its y at the left edge and then at even steps.
pub data Road { bends: [Int; 5] }

const stretch = width / 4

pub fn Road.point_at(self, x: Int) -> Point {
  claim result.x == x
  claim every i in 0..4 {
    (from, to) = (@bends[i], @bends[i + 1])
    if i * stretch <= x < (i + 1) * stretch {
      min(from, to) <= result.y <= max(from, to) and if x == i * stretch { result.y == from }
    }
  }

  inside = x.clamp(0, width - 1)
  (from, to) = (@bends[inside / stretch], @bends[inside / stretch + 1])

  // This curve is level at both ends, so one stretch runs smoothly into the next.
  along = inside % stretch
  eased = along * along * (3 * stretch - 2 * along)
  Point { x, y: from + (to - from) * eased / (stretch * stretch * stretch) }
}

// All the wagons on a road have the same load, so they move alike and never run into each other.
// `starts` has the x at which each begins.
pub data Lane { load: Load, road: Road, starts: List<Int> }

// `perches` has the places along the ridge where the cat lies. It moves on after each pounce.
pub data Setting { barns: List<Barn>, perches: List<Int>, daylight_ticks: Int }

// All that there is to know about an evening before it begins.
pub data Valley { lanes: List<Lane>, setting: Setting }
