// How weight tells over many ticks of play, in speed and in distance. None of this runs.
import ./game { Game }
import ./loads { Load, Speed, hairs_per_pace, top_speed }
import ./promises { is_play }
import ./wagon

// The horn is held all through this stretch of play, or else has just ended and stays quiet. The
// evening goes on, and the wagon stays on the road.
spec fn is_steady(games: [Game], horn: [Bool], is_blowing: Bool, index: Int) -> Bool {
  is_play(games, horn)
    and (every blown in horn { blown == is_blowing })
    and (every game in games {
      not game.is_over() and 0 <= index < game.wagons.size and game.wagons[index].fate == :rolling
    })
    and (is_blowing or games[0].wagons[index].quiet_ticks == 0)
}

// How far a wagon has gone by tick `now`, going by where it was at each tick.
spec fn hairs_rolled(games: [Game], index: Int, now: Int) -> Int {
  require 0 <= now < games.size and every game in games { 0 <= index < game.wagons.size }

  if now == 0 { return 0 }
  hairs_rolled(games, index, now - 1)
    + wagon.hairs_between(games[now - 1].wagons[index], games[now].wagons[index])
}

// While the horn is held, a heavier wagon that was as fast as a lighter one goes at least as far.
// From half speed or more it goes farther, and it's still moving when the lighter one stops.
pub proof fn heavy_wagons_roll_on(games: [Game], horn: [Bool], heavy: Int, light: Int, now: Int) {
  require is_steady(games, horn, true, heavy) and is_steady(games, horn, true, light)
  require games[0].wagons[heavy].load.bales > games[0].wagons[light].load.bales
  require games[0].wagons[heavy].speed >= games[0].wagons[light].speed and 0 < now < games.size
  claim hairs_rolled(games, heavy, now) >= hairs_rolled(games, light, now)
  claim if games[0].wagons[heavy].speed >= top_speed / 2 {
    hairs_rolled(games, heavy, now) > hairs_rolled(games, light, now)
      and (games[now - 1].wagons[light].speed == 0 or games[now].wagons[heavy].speed > 0)
  }

  (heavier, lighter) = (games[0].wagons[heavy], games[0].wagons[light])
  follows_the_formulas(games, horn, true, heavy, now)
  follows_the_formulas(games, horn, true, light, now)
  follows_the_formulas(games, horn, true, light, now - 1)
  heavier_goes_farther(heavier.load, lighter.load, heavier.speed, lighter.speed, now)
}

// Two and a half seconds of the horn halt any wagon. From a trot a cart stops dead, a hay wagon
// rolls on for about 30 paces, and a wain for about 50.
pub proof fn the_horn_halts_every_wagon(games: [Game], horn: [Bool], index: Int) {
  require is_steady(games, horn, true, index) and horn.size == halting_ticks

  spec start = games[0].wagons[index]
  claim games[halting_ticks].wagons[index].speed == 0
  claim if start.speed == top_speed {
    is_stopping_distance(start.load, hairs_rolled(games, index, halting_ticks) / hairs_per_pace)
  }

  follows_the_formulas(games, horn, true, index, halting_ticks)
  none_outruns_a_trot(start.load, start.speed, halting_ticks)
  rolls_what_is_left(start.load, start.speed, halting_ticks)
  stops_from_a_trot(start.load)
}

const halting_ticks = 150

spec fn is_stopping_distance(load: Load, paces: Int) -> Bool {
  match load {
    :empty => paces < 6
    :half => 25 < paces < 35
    :full => 45 < paces < 60
  }
}

// When the horn ends, a lighter wagon that's as fast as a heavier one goes at least as far. If both
// were standing, it moves off first, and is ahead from then on.
pub proof fn light_wagons_start_sooner(
  games: [Game],
  horn: [Bool],
  heavy: Int,
  light: Int,
  now: Int,
) {
  require is_steady(games, horn, false, heavy) and is_steady(games, horn, false, light)
  require games[0].wagons[heavy].load.bales > games[0].wagons[light].load.bales
  require games[0].wagons[light].speed >= games[0].wagons[heavy].speed and 0 <= now < games.size
  claim hairs_rolled(games, light, now) >= hairs_rolled(games, heavy, now)
  claim if games[0].wagons[light].speed == 0 and now > games[0].wagons[light].load.delay {
    hairs_rolled(games, light, now) > hairs_rolled(games, heavy, now)
  }

  (heavier, lighter) = (games[0].wagons[heavy], games[0].wagons[light])
  follows_the_formulas(games, horn, false, heavy, now)
  follows_the_formulas(games, horn, false, light, now)
  lighter_gets_ahead(heavier.load, lighter.load, heavier.speed, lighter.speed, now)
}

// Whatever its speed as the horn ends, a cart gains at once, a hay wagon after 10 ticks and a wain
// after 18.
pub proof fn each_horse_waits_its_turn(games: [Game], horn: [Bool], index: Int, now: Int) {
  require is_steady(games, horn, false, index) and 0 <= now < games.size
  require games[0].wagons[index].speed < top_speed

  spec start = games[0].wagons[index]
  spec wait = match start.load {
    :empty => 0
    :half => 10
    :full => 18
  }

  claim (games[now].wagons[index].speed > start.speed) == (now > wait)

  follows_the_formulas(games, horn, false, index, now)
  pulls_after_its_delay(start.load, start.speed, now)
}

// The rest of this file is the proof. These two say what the formulas for one tick add up to.
spec fn speed_after(load: Load, from: Speed, is_blowing: Bool, ticks: Int) -> Speed {
  if ticks <= 0 { return from }
  speed = speed_after(load, from, is_blowing, ticks - 1)
  if is_blowing { load.slowed(speed) } else { load.hastened(speed, min(ticks - 1, load.delay)) }
}

spec fn hairs_after(load: Load, from: Speed, is_blowing: Bool, ticks: Int) -> Int {
  if ticks <= 0 { return 0 }
  hairs_after(load, from, is_blowing, ticks - 1) + speed_after(load, from, is_blowing, ticks)
}

proof fn follows_the_formulas(games: [Game], horn: [Bool], is_blowing: Bool, index: Int, now: Int) {
  require is_steady(games, horn, is_blowing, index) and 0 <= now < games.size

  spec (start, latest) = (games[0].wagons[index], games[now].wagons[index])
  claim latest.load == start.load
  claim is_blowing or latest.quiet_ticks == min(now, start.load.delay)
  claim latest.speed == speed_after(start.load, start.speed, is_blowing, now)
  claim hairs_rolled(games, index, now) == hairs_after(start.load, start.speed, is_blowing, now)

  if now > 0 {
    follows_the_formulas(games, horn, is_blowing, index, now - 1)
    prove wagon.has_rolled(games[now - 1].wagons[index], latest, is_blowing)
  }
}

proof fn heavier_goes_farther(heavy: Load, light: Load, faster: Speed, slower: Speed, ticks: Int) {
  require heavy.bales > light.bales and faster >= slower and ticks > 0

  spec (heavy_speed, light_speed) =
    (speed_after(heavy, faster, true, ticks), speed_after(light, slower, true, ticks))
  claim heavy_speed >= light_speed
  claim hairs_after(heavy, faster, true, ticks) >= hairs_after(light, slower, true, ticks)
  claim if faster >= top_speed / 2 {
    hairs_after(heavy, faster, true, ticks) > hairs_after(light, slower, true, ticks)
      and (light_speed == 0 or heavy_speed >= light_speed + 4)
      and (speed_after(light, slower, true, ticks - 1) == 0 or heavy_speed > 0)
  }

  if ticks > 1 {
    heavier_goes_farther(heavy, light, faster, slower, ticks - 1)
  }
}

proof fn lighter_gets_ahead(heavy: Load, light: Load, slower: Speed, faster: Speed, ticks: Int) {
  require heavy.bales > light.bales and faster >= slower
  claim speed_after(light, faster, false, ticks) >= speed_after(heavy, slower, false, ticks)
  claim hairs_after(light, faster, false, ticks) >= hairs_after(heavy, slower, false, ticks)
  claim if faster == 0 and ticks > light.delay {
    hairs_after(light, faster, false, ticks) > hairs_after(heavy, slower, false, ticks)
  }

  if ticks > 0 { lighter_gets_ahead(heavy, light, slower, faster, ticks - 1) }
}

proof fn pulls_after_its_delay(load: Load, from: Speed, ticks: Int) {
  claim if ticks <= load.delay or from == top_speed {
    speed_after(load, from, false, ticks) == from
  } else {
    speed_after(load, from, false, ticks) > from
  }

  if ticks > 0 { pulls_after_its_delay(load, from, ticks - 1) }
}

proof fn none_outruns_a_trot(load: Load, from: Speed, ticks: Int) {
  claim speed_after(load, from, true, ticks) <= speed_after(load, top_speed, true, ticks)

  if ticks > 0 { none_outruns_a_trot(load, from, ticks - 1) }
}

spec fn hairs_to_stop(load: Load, speed: Speed) -> Int {
  decreases speed

  if speed == 0 { 0 } else { load.slowed(speed) + hairs_to_stop(load, load.slowed(speed)) }
}

proof fn rolls_what_is_left(load: Load, from: Speed, ticks: Int) {
  spec left = hairs_to_stop(load, speed_after(load, from, true, ticks))
  claim hairs_after(load, from, true, ticks) + left == hairs_to_stop(load, from)

  if ticks > 0 { rolls_what_is_left(load, from, ticks - 1) }
}

proof fn stops_from_a_trot(load: Load) {
  claim speed_after(load, top_speed, true, halting_ticks) == 0
  claim is_stopping_distance(load, hairs_to_stop(load, top_speed) / hairs_per_pace)

  prove is_stopping_distance(:empty, hairs_to_stop(:empty, top_speed) / hairs_per_pace)
  prove is_stopping_distance(:half, hairs_to_stop(:half, top_speed) / hairs_per_pace)
  prove is_stopping_distance(:full, hairs_to_stop(:full, top_speed) / hairs_per_pace)
}
