// The order of a pounce. The cat watches, crouches, leaps, paws at the ground and goes back.
import ./loads { Load }
import ./valley { Point }

pub const crouch_ticks = 66
pub const leap_ticks = 24
pub const return_ticks = 50

// A cat that has caught an empty cart plays with it. It soon tires of loose hay or bare ground.
pub const miss_ticks = 90
pub const catch_ticks = 220

// The paws bat every wagon that's this close to where they land.
pub const reach = 52

// Each mood but the first holds the landing spot. `quarry` is the load of the wagon that the cat
// crouched for, which may get home before the paws land.
pub type Mood =
  | watching
  | crouching(spot: Point, quarry: Load)
  | leaping(spot: Point, quarry: Load)
  | pawing(spot: Point, has_catch: Bool)
  | returning(Point)

// `ticks` is how long the cat has been in this mood, and `pounces` is how many it has finished.
pub type Cat { pub readonly mood: Mood, pub readonly ticks: Int, pub readonly pounces: Int }
  claim every method { may_follow(old self, self) }
  claim @ticks >= 0 and if @mood != :watching { @ticks < length_of(@mood) }

// How many ticks a mood lasts. Watching has no length, since only a crouch ends it.
pub spec fn length_of(mood: Mood) -> Int {
  match mood {
    :watching => 0
    :crouching(_, _) => crouch_ticks
    :leaping(_, _) => leap_ticks
    :pawing(_, has_catch) => if has_catch { catch_ticks } else { miss_ticks }
    :returning(_) => return_ticks
  }
}

// Each mood of a pounce lasts for just its length, and then the next begins.
pub spec fn is_a_tick_later(before: Cat, after: Cat, has_catch: Bool) -> Bool {
  if before.ticks + 1 != length_of(before.mood) {
    return after.mood == before.mood
      and after.ticks == before.ticks + 1
      and after.pounces == before.pounces
  }

  after.ticks == 0
    and after.pounces == before.pounces + (if before.mood is :pawing(_, _) { 1 } else { 0 })
    and match before.mood {
      :crouching(spot, quarry) => after.mood == :leaping(spot, quarry)
      :leaping(spot, _) => after.mood == :pawing(spot, has_catch)
      :pawing(spot, _) => after.mood == :returning(spot)
      :returning(_) | :watching => after.mood == :watching
    }
}

// Whatever is done to the cat, a leap follows a whole crouch, and the landing spot never moves.
pub spec fn may_follow(before: Cat, after: Cat) -> Bool {
  if before.mood == after.mood { return before.ticks <= after.ticks <= before.ticks + 1 }

  after.ticks == 0 and match (before.mood, after.mood) {
    (:watching, :crouching(_, _)) => true
    (:crouching(aim, _), :leaping(spot, _)) => spot == aim and before.ticks + 1 >= crouch_ticks
    (:leaping(aim, _), :pawing(spot, _)) => spot == aim and before.ticks + 1 >= leap_ticks
    (:pawing(aim, _), :returning(spot)) => spot == aim
    (:returning(_), :watching) => true
    else => false
  }
}

pub fn Cat.new() -> Cat { Cat { mood: :watching, ticks: 0, pounces: 0 } }

pub fn Cat.is_pouncing(self) -> Bool { @mood is :crouching(_, _) | :leaping(_, _) }

// The spot that the paws come down on in this tick, if they do.
pub fn Cat.landing(self) -> Point? {
  claim match @mood {
    :leaping(spot, _) if @ticks == leap_ticks - 1 => result == spot
    else => result is none
  }

  if @mood is :leaping(spot, _) and @ticks + 1 >= leap_ticks { spot } else { none }
}

// How many more ticks it will be until the cat is watching again, once it has landed.
pub fn Cat.ticks_distracted(self) -> Int {
  match @mood {
    :pawing(_, has_catch) => pawing_ticks(has_catch) - @ticks + return_ticks
    :returning(_) => return_ticks - @ticks
    else => 0
  }
}

pub fn pawing_ticks(has_catch: Bool) -> Int {
  if has_catch { catch_ticks } else { miss_ticks }
}

// A cat that's busy with one pounce can't begin another.
pub fn Cat.crouch(edit self, spot: Point, quarry: Load) {
  if @mood == :watching { self = @in_mood(:crouching(spot, quarry)) }
}

// Lets a tick pass. `has_catch` only matters in the tick in which the cat lands.
pub fn Cat.tick(edit self, has_catch: Bool) {
  claim is_a_tick_later(old self, self, has_catch)

  elapsed = @ticks + 1
  match @mood {
    :crouching(spot, quarry) if elapsed >= crouch_ticks => self = @in_mood(:leaping(spot, quarry))
    :leaping(spot, _) if elapsed >= leap_ticks => self = @in_mood(:pawing(spot, has_catch))
    :pawing(spot, is_playing) if elapsed >= pawing_ticks(is_playing) => {
      @pounces += 1
      self = @in_mood(:returning(spot))
    }
    :returning(_) if elapsed >= return_ticks => self = @in_mood(:watching)
    else => @ticks = elapsed
  }
}

fn Cat.in_mood(self, take mood: Mood) -> Cat { Cat { mood, ticks: 0, pounces: @pounces } }
