import ./game { Game }

type Loads = Int where 5 <= it <= 12

// Roads are 31 paces wide with their verges. A barn's roof is 67 high, and sticks out by 6.
pub fn is_tidy(drawn: Valley) -> Bool {
  (lanes, barns) = (drawn.lanes, drawn.setting.barns)
  for x in 0..1200 {
    ys = lanes.map(lane => lane.road.point_at(x).y).sorted()
    if ys[0] < 330 or ys[ys.size - 1] > 675 { return false }
    for i in 1..ys.size {
      if ys[i] - ys[i - 1] < 60 { return false }
    }

    here = barns.filter(barn => barn.left - 6 <= x <= barn.right + 6)
    if here.size > 1 or (here.size == 1 and x > 1060) { return false }
    if here.any(barn => ys.any(y => barn.y - 67 - 15 < y < barn.y + 30)) { return false }
  }

  barns.size >= 2
    and lanes.all(lane => keeps_apart(lane) and lane.load.bales * lane.starts.size <= 28)
    and drawn.setting.perches.all(perch => leftmost_perch <= perch <= rightmost_perch)
}

// A road's wagons all move alike, and a cart comes round again after 1320 paces.
fn keeps_apart(lane: Lane) -> Bool {
  lane.starts.all(x => {
    lane.starts.count(other => (other - x).abs() < 110) == 1
      and (lane.load != :empty or lane.starts.all(other => other - x <= 1320 - 110))
  })
}

test "a sketch is tidy, and has the bales and the perches that were asked for" (
  seed: u64,
  loads: Loads,
) {
  var rng = random.new(seed)
  perch_count = each(1, 3)
  for _ in 0..5 {
    drawn = draw(edit rng, 3 * loads, perch_count) else continue
    expect is_tidy(drawn) and Game.begin_in(drawn).bales == 3 * loads
    expect Set.of(drawn.setting.perches).size == perch_count
    expect drawn.setting.daylight_ticks <= 60 * 60
  }
}

test "Monday's pace runs out of daylight, wherever in its beat it begins" (
  seed: u64,
  loads: Loads,
) {
  var rng = random.new(seed)
  drawn = draw(edit rng, 3 * loads, 1) else return

  // There's no cat here, and the hay rolls for as long as a last pounce could let it.
  for offset in 0..90 {
    var hay = Game.begin_in(drawn).wagons.filter(wagon => wagon.is_loaded())
    for tick in 0..drawn.setting.daylight_ticks + 90 {
      for edit wagon in hay { wagon.roll((tick + offset) % 90 < 30) }
    }

    expect hay.any(wagon => wagon.place().x < valley.fence_x)
  }
}
