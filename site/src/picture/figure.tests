// The cat's warnings, most of them as they're read back from the pixels of the page.
import math { pi }
import test_tabs { BrowserTab, TestColor, wait }
import ../carter
import ../cat
import ../game { Game }
import ../helpers { bales, color_at, is_red, open_game, start_day }
import ../loads { Load }
import ../sketch
import ../valley { Setting }
import ../wagon { Wagon }
import ../week { Day }

with test_tabs

// Where the cat's head is as an evening begins, and to which side of that its body lies.
data Perch { x: Int, side: Int }

// Monday's cat lies to the right and Wednesday's to the left. Asking for less motion must take
// away none of the warnings.
fn start_each_way() -> (BrowserTab, Day, Perch) {
  (day, perch, is_calm) = each(
    (Day.monday, Perch { x: 600, side: 1 }, false),
    (Day.wednesday, Perch { x: 620, side: -1 }, true),
  )
  tab = start_day(day)
  tab.set_reduced_motion(is_calm)
  (tab, day, perch)
}

// Whether there's ginger fur this far behind the head, and this far down the picture.
fn is_fur(tab: BrowserTab, perch: Perch, behind: Int, y: Int) -> Bool {
  color = color_at(tab, perch.x + perch.side * behind, y)
  color.r > 185 and 90 < color.g < 170 and color.b < 90
}

// The game as the cat first crouches, if the horn stays quiet.
fn at_the_crouch(day: Day) -> Game {
  var game = day.begin()
  while not game.cat.is_pouncing() { game.step(false) }
  game
}

fn wait_ticks(ticks: Int) { wait(Duration.from_ms(ticks * 1000 / 60)) }

// How many degrees the tail is raised, going by where it crosses an arc around its root.
fn tail_angle(tab: BrowserTab, perch: Perch) -> Int {
  furry = List.filled_by(24, i => 5 * i - 30).filter(degrees => {
    angle = F64(degrees) * pi / 180.0
    (behind, y) = (366.0 + 130.0 * angle.cos(), 206.0 - 130.0 * angle.sin())
    is_fur(tab, perch, behind.to_int_clamped(), y.to_int_clamped())
  })

  expect not furry.is_empty()
  furry.sum() / furry.size
}

// The tail's angle in each of the next eight frames.
fn watch_tail(tab: BrowserTab, perch: Perch) -> List<Int> {
  var angles = List<Int>()
  for _ in 0..8 {
    wait(100ms)
    angles.push(tail_angle(tab, perch))
  }

  angles
}

// How many degrees the tail swings through, there and back.
fn travel(angles: [Int]) -> Int {
  List.filled_by(angles.size - 1, i => (angles[i + 1] - angles[i]).abs()).sum()
}

test "the tail lies low and sways while the cat is bored, and rises and lashes before a crouch" {
  set_time_limit(3m)
  (tab, day, perch) = start_each_way()
  tab.key_down("space")
  wait(3s)
  bored = watch_tail(tab, perch)
  tab.key_up("space")
  wait_ticks(at_the_crouch(day).ticks - 54)
  keen = watch_tail(tab, perch)
  expect bored.all(angle => angle < 25) and 0 < travel(bored) < 15
  expect keen.any(angle => angle > 55) and travel(keen) > 50
}

test "the tail stays below the top of the picture in every frame of a crouch" {
  set_time_limit(3m)
  (tab, day, perch) = start_each_way()
  wait_ticks(at_the_crouch(day).ticks)
  tab.set_frame_rate(60)
  for _ in 0..cat.crouch_ticks {
    // The top of the sky is blue, and no part of the cat is.
    for behind in 220..420 by 20 {
      color = color_at(tab, perch.x + perch.side * behind, 0)
      expect color.b > color.r
    }

    wait_ticks(1)
  }
}

// The cat's pose in each tick, from lying down at `perch` to the end of its first crouch.
fn poses_until_the_leap(perch: Int) -> List<Pose> {
  monday = Day.monday.begin()
  var game = Game(Setting { ..monday.setting, perches: [perch] }, monday.wagons)
  var poses = List<Pose>()
  while game.cat.mood is not :leaping(_, _) {
    poses.push(pose.of(game, F64(game.ticks) / 60.0))
    game.step(false)
  }

  poses
}

// The tail at each point of one whole lash.
fn tails_through_a_lash(body: Pose, excitement: F64) -> List<List<Place>> {
  List.filled_by(32, i => {
    tail_joints(body, Expression { excitement, tail_swing: F64(i) * pi / 16.0 })
  })
}

test "all of the tail shows while the cat watches or crouches, wherever it lies and either way" {
  perch = each(Day.all.flat_map(day => day.valley().setting.perches))
  expect_whole_tail(each(perch, 1200 - perch))
}

// The tail comes nearest an edge from the middle of the ridge, where the cat turns over.
test "all of the tail shows from one end of the long harvest's perches to the other" {
  expect_whole_tail(each(sketch.leftmost_perch, 600, 601, sketch.rightmost_perch))
}

fn expect_whole_tail(perch: Int) {
  margin = tail_width / 2.0 + 1.0
  for body in poses_until_the_leap(perch) {
    for excitement in [0.0, 0.5, 0.9, 1.0] {
      for tail in tails_through_a_lash(body, excitement) {
        expect tail.all(joint => margin < joint.x < 1200.0 - margin and margin < joint.y < 300.0)
      }
    }
  }
}

test "all through a crouch, the tail's tip stays high and lashes widely" {
  poses = poses_until_the_leap(each(600, 620))
  for body in poses[poses.size - cat.crouch_ticks..] {
    tips = tails_through_a_lash(body, 1.0).map(tail => tail[tail.size - 1])
    expect tips.all(tip => tip.y < 102.0) and tips.any(tip => tip.y < 40.0)
    expect tips.any(left => tips.any(right => right.x - left.x > 140.0))
  }
}

type Posture = lying | crouching | other

// A crouch brings the head down from where it lay and puts the rump in the air, on the ridge.
fn posture(tab: BrowserTab, perch: Perch) -> Posture {
  (is_head_up, is_rump_up) = (is_fur(tab, perch, 0, 102), is_fur(tab, perch, 240, 82))
  if not is_fur(tab, perch, -64, 196) { return :other }
  match (is_head_up, is_rump_up) {
    (true, false) => :lying
    (false, true) => :crouching
    else => :other
  }
}

fn is_cream(color: TestColor) -> Bool { color.r > 245 and color.g > 230 and color.b > 195 }

test "the cat is seen to crouch for most of a second, and then to land on its circle" {
  set_time_limit(3m)
  (tab, day, perch) = start_each_way()
  game = at_the_crouch(day)
  :crouching(spot, _) = game.cat.mood else panic("a pounce begins with a crouch")
  wait_ticks(game.ticks - 30)

  // These are the frames from half a second before the crouch until the hay is scattered.
  var before = List<Posture>(), warned = List<Posture>()
  while bales(tab)[2] == "0" and warned.size < 20 {
    if not is_red(color_at(tab, spot.x, spot.y + 52)) {
      expect warned.is_empty() and before.size < 10
      before.push(posture(tab, perch))
    } else {
      warned.push(posture(tab, perch))
    }

    wait(100ms)
  }

  expect before.size >= 4 and before.all(seen => seen == :lying)

  // The warning is 15 frames long. The cat sinks in the first three, and leaps in the last four.
  expect warned.size == 15 and warned[3..11].all(seen => seen == :crouching)
  expect posture(tab, perch) == :other
  expect [-44, 44].all(dx => is_cream(color_at(tab, spot.x + dx, spot.y + 4)))
}

// How far right of the middle of its eye the left pupil is.
fn pupil_offset(tab: BrowserTab) -> Int {
  dark = List.filled_by(21, i => 2 * i - 20).filter(dx => color_at(tab, 563 + dx, 158).r < 50)
  dark.sum() / dark.size
}

// The pool of light at the end of the gaze pales the road just behind a wagon.
fn is_lit(tab: BrowserTab, wagon: Wagon) -> Bool {
  behind = wagon.road.point_at(wagon.place().x + (if wagon.is_loaded() { -42 } else { 42 }))
  color_at(tab, behind.x, behind.y - 2).b > 180
}

test "the eyes and their beam go to the hay on the left, and then to a cart on the right" {
  set_time_limit(3m)
  tab = open_game()
  tab.click("Watch the old carter")
  var game = Day.monday.begin()
  for (ticks, load, side) in [(90, Load.half, -1), (66, Load.empty, 1)] {
    for _ in 0..ticks { game.step(carter.tune_for(:monday).is_blowing(game.ticks)) }
    wait_ticks(ticks)
    watched = game.wagons[game.gaze else panic("the cat is watching something")]
    in_valley = game.wagons.filter(wagon => 50 < wagon.place().x < 1040)
    expect watched.load == load and side * pupil_offset(tab) > 8
    expect in_valley.filter(wagon => is_lit(tab, wagon)) == [watched]
  }
}
