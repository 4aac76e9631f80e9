// What holds over many ticks of play, in any valley and however the horn is blown. None of this
// runs. The public lemmas are the promises, and the private ones are their proofs. The numbers are
// written out, so that a slip in one of the rules' constants can't change a promise with it.
import ./attention
import ./cat
import ./game { Game }
import ./loads { Load, top_speed }
import ./remarks
import ./valley { Point }
import ./wagon

// `games` has the game at each tick of a stretch of play, and `horn` says when the horn blew.
pub spec fn is_play(games: [Game], horn: [Bool]) -> Bool {
  games.size == horn.size + 1
    and every t in 0..horn.size { is_tick(games[t], horn[t], games[t + 1]) }
}

spec fn is_tick(before: Game, is_horn_blowing: Bool, after: Game) -> Bool {
  before.stepped(is_horn_blowing) returns _ and before.stepped(is_horn_blowing) == after
}

// The evening goes on, the wagon trots where the cat can see it, and nothing else is as tempting.
spec fn stands_out(game: Game, index: Int) -> Bool {
  (wagons, barns) = (game.wagons, game.setting.barns)
  not game.is_over()
    and 0 <= index < wagons.size
    and wagons[index].speed == top_speed
    and attention.is_seen_moving(wagons[index], barns, game.eye_x())
    and every other in 0..wagons.size {
      other == index
        or not attention.is_seen_moving(wagons[other], barns, game.eye_x())
        or wagons[other].temptation() < wagons[index].temptation()
    }
}

// The cat does pounce. It never watches a wagon stand out for 313 ticks without crouching.
pub proof fn the_cat_takes_the_bait(games: [Game], horn: [Bool], bait: Int) {
  require is_play(games, horn) and horn.size == 313 and games[0].cat.mood == :watching
  require every game in games { game.cat.mood != :watching or stands_out(game, bait) }
  claim any game in games { game.cat.mood is :crouching(_, _) }

  interest_mounts(games, horn, bait, horn.size)
}

proof fn interest_mounts(games: [Game], horn: [Bool], bait: Int, now: Int) {
  require is_play(games, horn) and 0 <= now < games.size and games[0].cat.mood == :watching
  require every game in games { game.cat.mood != :watching or stands_out(game, bait) }
  claim (any game in games { game.cat.mood is :crouching(_, _) })
    or (games[now].cat.mood == :watching and games[now].wagons[bait].interest >= 320 * now)

  if now > 0 {
    interest_mounts(games, horn, bait, now - 1)
    if games[now - 1].cat.mood == :watching and games[now].cat.mood == :watching {
      looks_at_the_bait(games[now - 1], horn[now - 1], games[now], bait)
    }
  }
}

proof fn looks_at_the_bait(before: Game, is_horn_blowing: Bool, after: Game, bait: Int) {
  require is_tick(before, is_horn_blowing, after)
  require before.cat.mood == :watching and not before.is_over() and stands_out(after, bait)
  claim after.gaze == bait

  prove attention.is_right_gaze(after.gaze, after.wagons, after.setting.barns, after.eye_x())

  unfold attention.is_right_gaze(after.gaze, after.wagons, after.setting.barns, after.eye_x())
}

// The player always gets 66 ticks of crouch and 24 of leap. Then the paws land, once, on the spot.
pub proof fn a_pounce_is_played_out(games: [Game], horn: [Bool], spot: Point, quarry: Load) {
  require is_play(games, horn)
  require games[0].cat.mood == :crouching(spot, quarry) and games[0].cat.ticks == 0
  claim every t in 0..games.size {
    if t < 66 {
      games[t].cat.mood == :crouching(spot, quarry) and games[t].cat.ticks == t
    } else if t < 90 {
      games[t].cat.mood == :leaping(spot, quarry) and games[t].cat.ticks == t - 66
    } else if t == 90 {
      games[t].cat.mood is :pawing(place, _) and place == spot and games[t].cat.ticks == 0
    }
  }
}

// The cat's aim is true. If the horn stays quiet, the paws come down right on the wagon that it
// crouched for, unless that has by then got within their reach of the fields or the yard.
pub proof fn the_aim_is_true(
  before: Game,
  was_blowing: Bool,
  games: [Game],
  horn: [Bool],
  target: Int,
) {
  require is_play(games, horn) and is_tick(before, was_blowing, games[0])
  require before.cat.mood == :watching
    and games[0].cat.mood != :watching
    and games[0].gaze == target
  require horn.size == 90 and not horn.has(true) and 0 <= target < games[89].wagons.size

  spec last = games[89].wagons[target]
  claim if last.fate == :rolling and cat.reach <= last.place().x <= valley.fence_x - cat.reach {
    games[89].cat.landing() == last.place() and games[90].wagons[target].fate == :batted
  }

  if games[0].cat.mood is :crouching(spot, quarry) {
    a_pounce_is_played_out(games, horn, spot, quarry)
    rolls_as_expected(games, horn, target, 89)
    if quarry == :empty {
      wagon.comes_round_beyond_the_fence(games[0].wagons[target], 89)
    }
  }
}

proof fn rolls_as_expected(games: [Game], horn: [Bool], index: Int, now: Int) {
  require is_play(games, horn) and not horn.has(true) and 0 <= now < games.size
  require 0 <= index < games[0].wagons.size and every t in 0..now { not games[t].is_over() }
  claim games[now].wagons.size == games[0].wagons.size
  claim if games[now].wagons[index].fate == :rolling {
    games[0].wagons[index].has_become(games[now].wagons[index], now)
  }

  if now > 0 {
    rolls_as_expected(games, horn, index, now - 1)
    prove if games[now].wagons[index].fate == :rolling {
      games[now - 1].wagons[index].fate == :rolling
        and wagon.has_rolled(games[now - 1].wagons[index], games[now].wagons[index], false)
    }
  }
}

// The commentary's advice is sound. When it says to blow to save a cart, blowing from the crouch
// until the paws land does save it.
pub proof fn the_horn_saves_the_cart(
  before: Game,
  was_blowing: Bool,
  games: [Game],
  horn: [Bool],
  target: Int,
) {
  require is_play(games, horn) and is_tick(before, was_blowing, games[0])
  require before.cat.mood == :watching and games[0].gaze == target
  require remarks.about(games[0]) == :crouch_at_cart
  require horn.size == 90 and not horn.has(false) and 0 <= target < games[90].wagons.size
  claim games[90].wagons[target].fate == :rolling

  if games[0].cat.mood is :crouching(spot, quarry) {
    a_pounce_is_played_out(games, horn, spot, quarry)
    stops_short(games, horn, target, 89)
    wagon.darts_ahead(games[0].wagons[target], 89)
    prove games[89].wagons[target].place().x - spot.x > cat.reach
    stands_clear(games[89], horn[89], games[90], target, spot)
  }
}

proof fn stands_clear(before: Game, is_blowing: Bool, after: Game, cart: Int, spot: Point) {
  require is_tick(before, is_blowing, after) and before.cat.mood is :leaping(aim, _) and aim == spot
  require 0 <= cart < before.wagons.size and before.wagons[cart].place().x - spot.x > cat.reach
  require before.wagons[cart].load == :empty and before.wagons[cart].fate == :rolling
  claim after.wagons[cart].fate == :rolling

  prove not before.wagons[cart].place().is_within(cat.reach, spot)
}

// A cart under the horn never has more than four ticks' worth of its speed left to roll.
proof fn stops_short(games: [Game], horn: [Bool], index: Int, now: Int) {
  require is_play(games, horn) and not horn.has(false) and 0 <= now < games.size
  require every t in 0..now { not games[t].is_over() and games[t].cat.landing() is none }
  require 0 <= index < games[0].wagons.size

  spec cart = games[0].wagons[index]

  require cart.load == :empty and cart.fate == :rolling and valley.is_in_valley(cart.place())

  claim games[now].wagons.size == games[0].wagons.size
  claim games[now].wagons[index].load == :empty and games[now].wagons[index].fate == :rolling
  claim 0
    <= cart.hairs_across - games[now].wagons[index].hairs_across
    <= 4 * (top_speed - games[now].wagons[index].speed)

  if now > 0 {
    stops_short(games, horn, index, now - 1)
    prove wagon.has_rolled(games[now - 1].wagons[index], games[now].wagons[index], true)
  }
}

// After a landing the cat is watching again in 140 ticks, or in 270 if it caught a cart.
pub proof fn the_cat_comes_back(games: [Game], horn: [Bool], spot: Point, has_catch: Bool) {
  require is_play(games, horn)
  require games[0].cat.mood == :pawing(spot, has_catch) and games[0].cat.ticks == 0

  spec pawing = if has_catch { 220 } else { 90 }
  claim every t in 0..games.size {
    if t < pawing {
      games[t].cat.mood == :pawing(spot, has_catch) and games[t].cat.ticks == t
    } else if t < pawing + 50 {
      games[t].cat.mood == :returning(spot) and games[t].cat.ticks == t - pawing
    } else if t == pawing + 50 {
      games[t].cat.mood == :watching
    }
  }
}

// The circle that the player sees, and for how many ticks it has been there.
spec fn warning(game: Game) -> (Point, Int)? {
  match game.cat.mood {
    :crouching(spot, _) => (spot, game.cat.ticks + 1)
    :leaping(spot, _) => (spot, 66 + game.cat.ticks + 1)
    else => none
  }
}

// No wagon is ever lost without a second and a half of warning, in the very place where it's lost.
pub proof fn no_loss_without_warning(games: [Game], horn: [Bool], now: Int, lost: Int) {
  require is_play(games, horn) and games[0].cat.mood == :watching
  require 0 <= now < horn.size and 0 <= lost < games[now].wagons.size
  require games[now].wagons[lost].fate != :batted and games[now + 1].wagons[lost].fate == :batted
  claim now >= 90 and every t in now - 89..=now {
    games[t].cat.mood is :crouching(spot, _) | :leaping(spot, _)
      and games[now].wagons[lost].place().is_within(cat.reach, spot)
  }

  warning_has_shown(games, horn, now)
}

proof fn warning_has_shown(games: [Game], horn: [Bool], now: Int) {
  require is_play(games, horn) and games[0].cat.mood == :watching and 0 <= now < games.size
  claim if warning(games[now]) is some((spot, ticks)) {
    ticks <= now and every t in now - ticks + 1..=now {
      games[t].cat.mood is :crouching(aim, _) | :leaping(aim, _) and aim == spot
    }
  }

  if now > 0 { warning_has_shown(games, horn, now - 1) }
}

// An evening is over a second and a half after nightfall at the latest.
pub proof fn every_evening_ends(games: [Game], horn: [Bool], now: Int) {
  require is_play(games, horn) and games[0].cat.mood == :watching and games[0].ticks == 0
  require 0 <= now < games.size and now >= games[0].setting.daylight_ticks + 90
  claim games[now].is_over()

  pounces_begin_by_daylight(games, horn, now)
}

proof fn pounces_begin_by_daylight(games: [Game], horn: [Bool], now: Int) {
  require is_play(games, horn) and games[0].cat.mood == :watching and games[0].ticks == 0
  require 0 <= now < games.size
  claim games[now].setting == games[0].setting
  claim games[now].is_over() or games[now].ticks == now
  claim if warning(games[now]) is some((_, ticks)) { now - ticks < games[0].setting.daylight_ticks }

  if now > 0 { pounces_begin_by_daylight(games, horn, now - 1) }
}
