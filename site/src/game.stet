// One evening's play. `Game.step` is the only way to change it, and claims the game's rules.
import ./attention
import ./cat { Cat }
import ./valley { Barn, Point, Setting, Valley }
import ./wagon { Fate, Wagon, full_interest }

pub data Tally { traveling: Int, delivered: Int, scattered: Int }

pub type Game {
  pub readonly setting: Setting,
  pub readonly bales: Int,
  pub readonly wagons: List<Wagon>,
  pub readonly cat: Cat,
  pub readonly gaze: Int?,
  pub readonly ticks: Int,
}
  claim @wagons.sum(wagon => wagon.load.bales) == @bales

pub fn Game.new(take setting: Setting, take wagons: List<Wagon>) -> Game {
  require not setting.perches.is_empty()
  claim result.wagons == wagons and result.setting == setting
  claim result.ticks == 0 and result.cat.mood == :watching

  bales = wagons.sum(wagon => wagon.load.bales)
  Game { setting, bales, wagons, cat: Cat(), gaze: none, ticks: 0 }
}

pub fn Game.begin_in(valley: Valley) -> Game {
  wagons = valley.lanes.flat_map(lane => lane.starts.map(x => Wagon(lane.load, lane.road, x)))
  Game(valley.setting, wagons)
}

pub fn Game.tally(self) -> Tally {
  // Every bale that set out is counted, once.
  claim result.traveling + result.delivered + result.scattered == @bales

  // Each is under the heading that says what became of its wagon.
  claim result.traveling == bales_on(@wagons.filter(wagon => wagon.fate == :rolling))
  claim result.delivered == bales_on(@wagons.filter(wagon => wagon.fate == :home))
  claim result.scattered == bales_on(@wagons.filter(wagon => wagon.fate == :batted))

  Tally {
    traveling: @bales_that_are(:rolling),
    delivered: @bales_that_are(:home),
    scattered: @bales_that_are(:batted),
  }
}

spec fn bales_on(wagons: [Wagon]) -> Int { wagons.sum(wagon => wagon.load.bales) }

fn Game.bales_that_are(self, fate: Fate) -> Int {
  @wagons.sum(wagon => if wagon.fate == fate { wagon.load.bales } else { 0 })
}

pub fn Game.eye_x(self) -> Int {
  // The cat takes its perches in turn, and then begins again.
  claim result == @setting.perches[@cat.pounces.floor_mod(@setting.perches.size)]

  @perch_after(@cat.pounces)
}

pub fn Game.perch_after(self, pounces: Int) -> Int {
  @setting.perches[pounces.floor_mod(@setting.perches.size)]
}

// The evening ends at nightfall or with the last load, but a pounce that has begun is played out.
pub fn Game.is_over(self) -> Bool {
  spec is_dark = @ticks >= @setting.daylight_ticks
  spec is_hay_gone = every wagon in @wagons { wagon.fate != :rolling or wagon.load == :empty }
  claim result == match @cat.mood {
    :crouching(_, _) | :leaping(_, _) => false
    :watching | :pawing(_, _) | :returning(_) => is_dark or is_hay_gone
  }

  is_hay_out = @wagons.any(wagon => wagon.fate == :rolling and wagon.is_loaded())
  (@ticks >= @setting.daylight_ticks or not is_hay_out) and not @cat.is_pouncing()
}

// The result is known once the last hay has left the road, even while a pounce is played out.
pub fn Game.is_settled(self) -> Bool { @is_over() or @tally().traveling == 0 }

pub fn Game.step(edit self, is_horn_blowing: Bool) {
  // The evening
  claim @setting == old @setting and @bales == old @bales and @wagons.size == old @wagons.size
  claim the_sun_sinks(old self, self)

  // The horn
  claim wagons_move_by_weight(old self, self, is_horn_blowing)
  claim the_horn_slows_them_all(old self, self, is_horn_blowing)

  // The bales
  claim every i in 0..@wagons.size { is_fair_fate(old @wagons[i], @wagons[i], old @cat.landing()) }
  claim no_hay_waits_at_the_fence(old self, self)

  // The cat's attention
  claim surprise_follows_the_barns(old self, self)
  claim interest_follows_the_gaze(old self, self)
  claim if old @cat.mood != :watching or old @is_over() { @gaze is none }
  claim if old @cat.mood == :watching and not old @is_over() {
    attention.is_right_gaze(@gaze, @wagons, @setting.barns, @eye_x())
  }

  // The pounce
  claim cat.may_follow(old @cat, @cat)
  claim full_interest_brings_a_crouch(old self, self)
  claim crouches_at_the_most_tempting(old self, self)
  claim never_pounces_on_the_unseen(old self, self)

  // When it's all over, the cat still has to get back to bed.
  if @is_over() {
    @gaze = none
    @cat.tick(false)
    return
  }

  @ticks += 1
  landing = @cat.landing()
  eye_x = @eye_x()
  has_catch = @wagons.any(wagon => is_struck(wagon, landing) and not wagon.is_loaded())
  @wagons = @wagons.map(wagon => advance(wagon, is_horn_blowing, landing, @setting.barns, eye_x))

  is_watching = @cat.mood == :watching
  @gaze = if is_watching { attention.choose(@wagons, @setting.barns, eye_x) } else { none }
  spec moved = @wagons
  @wagons = attention.with_interest(@wagons, @gaze)

  proof if is_watching {
    attention.interest_leaves_the_gaze(@gaze, moved, @wagons, @setting.barns, eye_x)
  }

  if @gaze is some(target) and @wagons[target].interest == full_interest {
    @cat.crouch(aim_at(@wagons[target]), @wagons[target].load)
  } else {
    @cat.tick(has_catch)
  }

  prove if is_watching { @cat.pounces == old @cat.pounces }
}

// The rules that `step` claims, in the same order.

// The sun sinks until the evening is over, and after that nothing can change the result.
spec fn the_sun_sinks(before: Game, after: Game) -> Bool {
  if before.is_over() {
    after.is_over() and after.wagons == before.wagons and after.ticks == before.ticks
  } else {
    after.ticks == before.ticks + 1
  }
}

// Every wagon on the road answers the horn by its weight, and the rest stay where they are.
spec fn wagons_move_by_weight(before: Game, after: Game, is_horn_blowing: Bool) -> Bool {
  before.is_over() or every i in 0..after.wagons.size {
    is_fair_move(before.wagons[i], after.wagons[i], is_horn_blowing)
  }
}

spec fn is_fair_move(before: Wagon, after: Wagon, is_horn_blowing: Bool) -> Bool {
  if before.fate == :rolling and after.fate != :batted {
    wagon.has_rolled(before, after, is_horn_blowing)
  } else {
    after.road == before.road and after.hairs_across == before.hairs_across
  }
}

// One horn slows every wagon that's still on the road.
spec fn the_horn_slows_them_all(before: Game, after: Game, is_horn_blowing: Bool) -> Bool {
  not is_horn_blowing or before.is_over() or every i in 0..after.wagons.size {
    after.wagons[i].fate != :rolling
      or after.wagons[i].speed < before.wagons[i].speed
      or after.wagons[i].speed == 0
  }
}

// Hay is only lost under the cat's paws as they land, and only delivered at the fence. Whatever
// the paws land on is lost, and what's delivered or lost stays so.
spec fn is_fair_fate(before: Wagon, after: Wagon, landing: Point?) -> Bool {
  is_under_paws = landing is some(spot) and before.place().is_within(cat.reach, spot)
  after.load == before.load and match before.fate {
    :rolling => (after.fate == :batted) == is_under_paws
      and if after.fate == :home { after.load != :empty and after.place().x >= valley.fence_x }
    else => after.fate == before.fate
  }
}

spec fn no_hay_waits_at_the_fence(before: Game, after: Game) -> Bool {
  before.is_over() or every wagon in after.wagons {
    wagon.fate != :rolling or wagon.load == :empty or wagon.place().x < valley.fence_x
  }
}

// A wagon's surprise goes by whether a barn hides it, where it now is.
spec fn surprise_follows_the_barns(before: Game, after: Game) -> Bool {
  before.is_over() or every i in 0..after.wagons.size {
    is_hidden = valley.is_hidden(after.wagons[i].place(), after.setting.barns, before.eye_x())
    after.wagons[i].fate != :rolling
      or after.wagons[i].surprise
        == Wagon { ..after.wagons[i], surprise: before.wagons[i].surprise }.next_surprise(is_hidden)
  }
}

// Interest grows in the wagon that's watched and fades in the rest, and a landing wipes it out.
spec fn interest_follows_the_gaze(before: Game, after: Game) -> Bool {
  before.is_over() or every i in 0..after.wagons.size {
    kept = if before.cat.landing() is none { before.wagons[i].interest } else { 0 }
    after.wagons[i].fate != :rolling
      or after.wagons[i].interest
        == attention.next_interest(Wagon { ..after.wagons[i], interest: kept }, after.gaze == i)
  }
}

// A watching cat crouches as soon as its interest in what it's looking at is full. Otherwise its
// pounce goes on, whatever the horn does, and it has a catch just when it bats an empty cart.
spec fn full_interest_brings_a_crouch(before: Game, after: Game) -> Bool {
  if after.gaze is some(target) and after.wagons[target].interest == full_interest {
    after.cat.mood is :crouching(_, _) and after.cat.ticks == 0
  } else {
    cat.is_a_tick_later(before.cat, after.cat, is_cart_lost(before.wagons, after.wagons))
  }
}

spec fn is_cart_lost(before: [Wagon], after: [Wagon]) -> Bool {
  any i in 0..min(before.size, after.size) {
    before[i].load == :empty and before[i].fate == :rolling and after[i].fate == :batted
  }
}

// The cat only crouches at the most tempting motion that it can see.
spec fn crouches_at_the_most_tempting(before: Game, after: Game) -> Bool {
  if before.cat.mood == :watching and after.cat.mood is :crouching(spot, _) {
    after.gaze is some(target)
      and attention.is_most_tempting(target, after.wagons, after.setting.barns, after.eye_x())
      and after.wagons[target].interest == full_interest
      and spot == aim_at(after.wagons[target])
  }
}

// The player is never pounced on for a wagon that's standing still, gone or out of sight.
spec fn never_pounces_on_the_unseen(before: Game, after: Game) -> Bool {
  if before.cat.mood == :watching and after.cat.mood != :watching {
    after.gaze is some(target)
      and after.wagons[target].speed > 0
      and after.wagons[target].fate == :rolling
      and attention.is_in_view(after.wagons[target], after.setting.barns, after.eye_x())
  }
}

// The cat aims for where its target will be by the time that it lands, if the horn stays quiet.
// It won't follow one into the yard or the fields.
fn aim_at(target: Wagon) -> Point {
  claim valley.is_in_valley(result)

  ahead = target.place_after(cat.crouch_ticks + cat.leap_ticks - 1)
  target.road.point_at(ahead.x.clamp(cat.reach, valley.fence_x - cat.reach))
}

fn is_struck(wagon: Wagon, landing: Point?) -> Bool {
  wagon.fate == :rolling and landing is some(spot) and wagon.place().is_within(cat.reach, spot)
}

fn advance(
  wagon: Wagon,
  is_horn_blowing: Bool,
  landing: Point?,
  barns: [Barn],
  eye_x: Int,
) -> Wagon {
  if wagon.fate != :rolling { return wagon }
  if is_struck(wagon, landing) { return Wagon { ..wagon, fate: :batted } }

  var next = copy wagon
  next.roll(is_horn_blowing)
  next.surprise = next.next_surprise(valley.is_hidden(next.place(), barns, eye_x))
  if next.is_loaded() and next.place().x >= valley.fence_x { next.fate = :home }

  // A pounce, even one that misses, puts everything else out of the cat's mind.
  if landing is not none { next.interest = 0 }
  next
}

// The game a tick later, for claims to speak of.
pub fn Game.stepped(self, is_horn_blowing: Bool) -> Game {
  var next = copy self
  next.step(is_horn_blowing)
  next
}

// The player never loses a bale that has been delivered, and loses none at all but to a landing.
pub proof fn the_tally_is_never_undone(before: Game, is_horn_blowing: Bool, after: Game) {
  require before.stepped(is_horn_blowing) == after
  claim after.tally().delivered >= before.tally().delivered
  claim after.tally().scattered >= before.tally().scattered
  claim if before.cat.mood is not :leaping(_, _) {
    after.tally().scattered == before.tally().scattered
  }
}

pub proof fn a_settled_result_stands(before: Game, is_horn_blowing: Bool, after: Game) {
  require before.stepped(is_horn_blowing) == after and before.is_settled()
  claim after.is_settled() and after.tally() == before.tally()

  the_tally_is_never_undone(before, is_horn_blowing, after)
}
