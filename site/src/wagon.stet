// One wagon: how it rolls, and how tempting it looks as it does.
import ./loads { Load, Speed, hairs_per_pace, top_speed }
import ./valley { Point, Road }

pub type Fate = rolling | home | batted

// The cat crouches when its interest in one wagon reaches this.
pub const full_interest = 100_000

pub type Interest = Int where 0 <= it <= full_interest

// Surprise is the number of ticks for which a wagon's movement will still seem sudden.
const surprise_from_hiding = 72
const surprise_from_standing = 48

// Anything slower than this is as good as standing.
const crawl = top_speed / 10

pub type Surprise = Int where 0 <= it <= surprise_from_hiding

// An empty cart that leaves by the fields comes round again by a lane that's out of the picture.
const circuit = 1320 * hairs_per_pace
const circuit_start = -60 * hairs_per_pace

pub data Wagon {
  load: Load,
  road: Road,
  hairs_across: Int,
  speed: Speed = 0,
  quiet_ticks: Size = 0,
  surprise: Surprise = 0,
  interest: Interest = 0,
  fate: Fate = :rolling,
}

pub fn Wagon.new(load: Load, take road: Road, x: Int) -> Wagon {
  Wagon { load, road, hairs_across: x * hairs_per_pace }
}

pub fn Wagon.place(self) -> Point {
  claim 0 <= @hairs_across - result.x * hairs_per_pace < hairs_per_pace
  claim result == @road.point_at(result.x)

  @road.point_at(@hairs_across.floor_div(hairs_per_pace))
}

pub fn Wagon.is_loaded(self) -> Bool { @load.bales > 0 }

// Moves the wagon on by a tick. Hay heads right, for home, and empty carts head back to the fields.
pub fn Wagon.roll(edit self, is_horn_blowing: Bool) {
  claim @load == old @load and @fate == old @fate and @interest == old @interest
  claim if is_horn_blowing { @speed < old @speed or @speed == 0 } else { @speed >= old @speed }
  claim has_rolled(old self, self, is_horn_blowing) and @surprise == old @surprise

  if is_horn_blowing {
    @speed = @load.slowed(@speed)
    @quiet_ticks = 0
  } else {
    @speed = @load.hastened(@speed, @quiet_ticks)
    @quiet_ticks = min(@quiet_ticks + 1, @load.delay)
  }

  if @is_loaded() {
    @hairs_across += @speed
  } else {
    @hairs_across = circuit_start + (@hairs_across - @speed - circuit_start).floor_mod(circuit)
  }
}

// In a tick, a wagon's speed changes as its weight says, and it goes just that far along its road.
pub spec fn has_rolled(before: Wagon, after: Wagon, is_horn_blowing: Bool) -> Bool {
  load = before.load
  after.road == before.road
    and hairs_between(before, after) == after.speed
    and (load != :empty or circuit_start <= after.hairs_across < circuit_start + circuit)
    and if is_horn_blowing {
      after.speed == load.slowed(before.speed) and after.quiet_ticks == 0
    } else {
      after.speed == load.hastened(before.speed, before.quiet_ticks)
        and after.quiet_ticks == min(before.quiet_ticks + 1, load.delay)
    }
}

// How far a wagon has gone: toward home if it has hay, and round its circuit if it hasn't.
pub spec fn hairs_between(before: Wagon, after: Wagon) -> Int {
  rightward = after.hairs_across - before.hairs_across
  if before.load == :empty { (-rightward).floor_mod(circuit) } else { rightward }
}

// Where the wagon will be in `ticks` ticks, if nobody blows the horn.
pub fn Wagon.place_after(self, ticks: Int) -> Point {
  spec hairs = @hairs_after(ticks)
  claim result == @road.point_at(result.x)
  claim result.x
    == if @load == :empty and hairs > @hairs_across { 0 } else { hairs.floor_div(hairs_per_pace) }

  var ahead = copy self
  for done in 0..ticks {
    invariant @has_become(ahead, done)

    ahead.roll(false)
  }

  // A cart that has come round again is, as far as the cat can tell, just leaving.
  if not @is_loaded() and ahead.hairs_across > @hairs_across { return @road.point_at(0) }
  ahead.place()
}

// `later` is this wagon after `ticks` ticks without the horn.
pub spec fn Wagon.has_become(self, later: Wagon, ticks: Int) -> Bool {
  later.load == @load
    and later.road == @road
    and later.speed == @speed_after(ticks)
    and later.hairs_across == @hairs_after(ticks)
    and min(later.quiet_ticks, @load.delay) == min(@quiet_ticks + ticks, @load.delay)
}

spec fn Wagon.speed_after(self, ticks: Int) -> Speed {
  if ticks <= 0 { return @speed }
  @load.hastened(@speed_after(ticks - 1), min(@quiet_ticks + ticks - 1, @load.delay))
}

pub spec fn Wagon.hairs_after(self, ticks: Int) -> Int {
  if ticks <= 0 { return @hairs_across }
  (from, speed) = (@hairs_after(ticks - 1), @speed_after(ticks))
  if @load != :empty { return from + speed }
  circuit_start + (from - speed - circuit_start).floor_mod(circuit)
}

// A cart that comes round again during a pounce is still beyond the fence when the paws land.
pub proof fn comes_round_beyond_the_fence(cart: Wagon, ticks: Int) {
  require cart.load == :empty and 0 <= ticks <= 100
  require 0 <= cart.hairs_across < valley.fence_x * hairs_per_pace

  spec (hairs, least) = (cart.hairs_after(ticks), cart.hairs_across - ticks * top_speed)
  claim least <= hairs <= cart.hairs_across or least + circuit <= hairs < circuit_start + circuit

  if ticks > 0 { comes_round_beyond_the_fence(cart, ticks - 1) }
}

// Even from a standstill, a cart that's left alone is soon going at a good pace.
pub proof fn darts_ahead(cart: Wagon, ticks: Int) {
  require cart.load == :empty and 0 <= ticks <= 100
  require 0 <= cart.hairs_across < valley.fence_x * hairs_per_pace

  spec gone = cart.hairs_across - cart.hairs_after(ticks)
  claim cart.speed_after(ticks) >= min(100 * ticks, 700)
  claim gone < 0 or gone >= 700 * (ticks - 7)

  if ticks > 0 {
    darts_ahead(cart, ticks - 1)
    comes_round_beyond_the_fence(cart, ticks - 1)
  }
}

// Surprise builds up behind a barn or at a standstill, and wears off with moving in the open.
pub fn Wagon.next_surprise(self, is_hidden: Bool) -> Surprise {
  claim (result == surprise_from_hiding) == is_hidden
  claim if not is_hidden and @speed >= crawl { result < @surprise or result == 0 }

  if is_hidden { return surprise_from_hiding }
  if @speed < crawl { return min(@surprise + 4, surprise_from_standing) }
  max(@surprise - 1, 0)
}

// How much interest a tick of watching this wagon would add. It goes by the square of the speed, so
// a creeping wagon is far duller than a trotting one.
pub fn Wagon.temptation(self) -> Int {
  claim result >= 0
  claim if @speed == 0 { result == 0 }
  claim if @speed == top_speed { result >= 320 }

  pace = @speed * @speed * 100 / (top_speed * top_speed)
  @load.lure * pace * (20 + @surprise) / 25
}

// More speed, more hay and more surprise each make a wagon no less tempting.
pub proof fn what_tempts_the_cat(bolder: Wagon, duller: Wagon) {
  require bolder.speed >= duller.speed and bolder.load.bales >= duller.load.bales
  require bolder.surprise >= duller.surprise
  claim bolder.temptation() >= duller.temptation()
}

// A wagon that trots out from behind a barn is over twice as tempting as any that has long been in
// the open, even if it's an empty cart and that's a wain.
pub proof fn emerging_is_most_tempting(hidden: Wagon, emerging: Wagon, steady: Wagon) {
  require hidden.surprise == surprise_from_hiding and hidden.speed == top_speed
  require emerging.surprise == hidden.next_surprise(false) and emerging.speed == top_speed
  require steady.surprise == 0
  claim emerging.temptation() > 2 * steady.temptation()
}
