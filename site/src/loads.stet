// How weight changes the way a wagon answers the horn. The rules count in whole numbers, so that a
// game always plays out the same way: time is in ticks, and speed is in hairs a tick.

pub const ticks_per_second = 60

// A pace is one unit of the picture.
pub const hairs_per_pace = 1000
pub const top_speed = 1100

pub type Speed = Int where 0 <= it <= top_speed

// `delay` is how many ticks the horse takes to pull after the horn ends. `inertia` is about how
// many ticks a change of speed takes. `lure` is how much the cat likes the look of the load.
pub table Load | bales: Int | delay: Int | inertia: Int | lure: Int {
  empty        | 0          | 0          | 5            | 4
  half         | 3          | 10         | 36           | 7
  full         | 6          | 18         | 72           | 8
}

// Without this least change in each tick, a wagon would never quite stop or reach its top speed.
const least_change = 3

// The speed after one more tick of the horn.
pub fn Load.slowed(self, speed: Speed) -> Speed {
  claim result < speed or result == 0

  max(speed - speed / @inertia - least_change, 0)
}

// The speed after one more tick, once the horn has been quiet for `quiet_ticks`.
pub fn Load.hastened(self, speed: Speed, quiet_ticks: Int) -> Speed {
  claim result >= speed
  claim (result > speed) == (quiet_ticks >= @delay and speed < top_speed)

  if quiet_ticks < @delay { return speed }
  min(speed + (top_speed - speed) / @inertia + least_change, top_speed)
}

// Under the horn, a heavier wagon that was at least as fast as a lighter one stays so.
pub proof fn heavy_ones_roll_on(heavy: Load, light: Load, faster: Speed, slower: Speed) {
  require heavy.bales > light.bales and faster >= slower
  claim heavy.slowed(faster) >= light.slowed(slower)
}

// After the horn, a lighter wagon pulls first, and a heavier one never overtakes it in speed.
pub proof fn light_ones_start_sooner(
  heavy: Load,
  light: Load,
  faster: Speed,
  slower: Speed,
  quiet_ticks: Int,
) {
  require heavy.bales > light.bales and faster >= slower
  claim light.delay < heavy.delay
  claim light.hastened(faster, quiet_ticks) >= heavy.hastened(slower, quiet_ticks)
}
