// Draws a valley at random. It's tidy, but nobody has yet tried to drive it.
import random { Rng }
import ./carter { mondays_pace }
import ./loads { Load, hairs_per_pace, ticks_per_second }
import ./valley { Barn, Lane, Road, Setting, Valley }
import ./wagon { Wagon }
import ./week

// The roads keep between the cat's paws and the foot of the picture, with a wain's height between.
const highest_road = 335
const lowest_road = 670
const road_gap = 70

// A barn that stood any higher would have its roof among the cat's paws.
const highest_barn = 372

// From anywhere between these, the whole of the cat is in the picture.
pub const leftmost_perch = 400
pub const rightmost_perch = 800

// This is none if the roads happen to leave no room for two barns.
pub fn draw(edit rng: Rng, bales: Int, perch_count: Int) -> Valley? {
  lanes = draw_lanes(edit rng, bales)
  barns = draw_barns(edit rng, lanes.map(lane => lane.road))
  if barns.size < 2 { return none }
  var perches = spread(edit rng, perch_count, leftmost_perch, rightmost_perch, gap: 90)
  rng.shuffle(edit perches)
  Valley { lanes, setting: Setting { barns, perches, daylight_ticks: daylight_for(lanes) } }
}

// There's a road of wains, a road of hay wagons, and one or two of empty carts, in any order.
fn draw_lanes(edit rng: Rng, bales: Int) -> List<Lane> {
  // Each kind of load has from one to four wagons.
  wains = rng.between((bales - 12).ceil_div(6), min((bales - 3) / 6, 4))
  var convoys: List<(Load, Int)> = [(Load.full, wains), (Load.half, bales / 3 - 2 * wains)]
  if rng.below(3) == 0 {
    convoys += [(Load.empty, rng.between(1, 2)), (Load.empty, 2)]
  } else {
    convoys.push((Load.empty, rng.between(3, 4)))
  }

  rng.shuffle(edit convoys)
  roads = draw_roads(edit rng, convoys.size)
  var lanes = List<Lane>()
  for index, (load, count) in convoys {
    starts = match load {
      :empty => spread(edit rng, count, 50, 1030, gap: 150)
      :half | :full => draw_queue(edit rng, count)
    }

    lanes.push(Lane { load, road: roads[index], starts })
  }

  lanes
}

// Each road wanders from bend to bend. Their drops stay in order, so they never cross.
fn draw_roads(edit rng: Rng, count: Int) -> List<Road> {
  room = lowest_road - highest_road - road_gap * (count - 1)
  var drops = spread(edit rng, count, 0, room, gap: 0)
  var roads = List.filled(count, Road { bends: [0; 5] })
  for bend in 0..5 {
    for index, drop in drops {
      roads[index].bends[bend] = highest_road + road_gap * index + drop
    }

    for edit drop in drops { drop = (drop + rng.between(-40, 40)).clamp(0, room) }
    drops.sort()
  }

  roads
}

// The first load is just inside the valley, and the rest are strung out in the fields behind it.
fn draw_queue(edit rng: Rng, count: Int) -> List<Int> {
  var starts: List<Int> = [rng.between(50, 150)]
  for index in 1..count {
    starts.push(starts[index - 1] - rng.between(600, 1100) / (count - 1))
  }

  starts
}

// Each barn stands just behind a road, so that its shade falls across that.
fn draw_barns(edit rng: Rng, roads: [Road]) -> List<Barn> {
  wanted = rng.between(2, 3)
  var barns = List<Barn>()
  for _ in 0..40 {
    if barns.size == wanted { break }
    middle = rng.between(220, 960)
    road = roads[rng.below(roads.size)]
    barn = week.barn(middle, road.point_at(middle).y - rng.between(38, 54))
    if has_room(barn, barns, roads) { barns.push(barn) }
  }

  barns
}

fn has_room(barn: Barn, others: [Barn], roads: [Road]) -> Bool {
  if barn.y < highest_barn or others.any(it => (it.left - barn.left).abs() < 170) { return false }

  // The eaves stick out on both sides, and the roof is drawn 67 paces above the wall's foot.
  for x in barn.left - 6..=barn.right + 6 {
    if roads.any(road => barn.y - 82 < road.point_at(x).y < barn.y + 34) { return false }
  }

  true
}

// `count` places from `low` to `high`, in order and at least `gap` apart.
fn spread(edit rng: Rng, count: Int, low: Int, high: Int, gap: Int) -> List<Int> {
  share = (high - low + gap) / count
  var places = List<Int>()
  for index in 0..count {
    places.push(low + index * share + rng.between(0, share - gap))
  }

  places
}

// Night falls too soon for Monday's pace. Beginning elsewhere in its beat gains under a second and
// a half, and so does a pounce that's played out after dark.
fn daylight_for(lanes: [Lane]) -> Int {
  var slowest = 0
  for lane in lanes {
    if lane.load != :empty { slowest = max(slowest, ticks_at_mondays_pace(lane)) }
  }

  min(slowest / ticks_per_second - 3, 60) * ticks_per_second
}

fn ticks_at_mondays_pace(lane: Lane) -> Int {
  var last = Wagon(lane.load, lane.road, lane.starts[lane.starts.size - 1]), ticks = 0
  while last.hairs_across < valley.fence_x * hairs_per_pace {
    last.roll(mondays_pace.is_blowing(ticks))
    ticks += 1
  }

  ticks
}
