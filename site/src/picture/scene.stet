// The whole picture, from back to front.
import browser
import ../cat
import ../game { Game }
import ../valley { Barn }
import ../wagon { Wagon }
import ./aftermath { Aftermath }
import ./barns
import ./blend { Place, catching_up, color_along, ease, mix, share_of }
import ./debris
import ./expression { Expression }
import ./figure
import ./marks
import ./paint { Pen, at }
import ./pose { Pose }
import ./sky
import ./wagons

// What the picture remembers from frame to frame of one attempt. None of it affects the game.
pub data Scene {
  seconds: F64 = 0.0,
  expression: Expression = Expression {},
  aftermath: Aftermath = Aftermath {},
  horn_loudness: F64 = 0.0,
}

pub fn Scene.follow(edit self, game: Game, is_blowing: Bool, seconds: F64) {
  @seconds += seconds
  @expression.follow(game, seconds)
  @aftermath.follow(game, seconds)
  @horn_loudness =
    mix(@horn_loudness, if is_blowing { 1.0 } else { 0.0 }, catching_up(18.0 * seconds))
}

// With `is_calm`, for someone who has asked for less motion, the picture as a whole keeps still.
pub fn Scene.draw(self, pen: Pen, game: Game, land: HTMLCanvasElement, is_calm: Bool) {
  dusk = share_of(game.ticks, game.setting.daylight_ticks)
  sky.draw(pen, dusk, if is_calm { 0.0 } else { @seconds })
  at(pen, 0, if is_calm { 0.0 } else { debris.jolt(game.cat) }, () => {
    pen.draw_image(land, 0, 0, valley.width, valley.height)
    marks.draw_landing_spot(pen, game.cat)
    @draw_cast(pen, game)
  })

  draw_twilight(pen, dusk)
  if not is_calm { marks.draw_horn_call(pen, @horn_loudness, @seconds) }
  if game.is_over() { return }
  marks.draw_respite(pen, game)
  for index, wagon in game.wagons {
    if wagon.fate == :rolling { marks.draw_interest(pen, wagon, game.gaze == index) }
  }
}

// The cat is behind everything while it's on the ridge, and in front once it has sprung.
fn Scene.draw_cast(self, pen: Pen, game: Game) {
  body = pose.of(game, @seconds)
  is_on_ridge = game.cat.mood is :watching | :crouching(_, _)
  if is_on_ridge { figure.draw(pen, body, game.cat.mood, @expression, @seconds) }
  marks.draw_gaze(pen, game, @expression)
  debris.draw(pen, game, @aftermath)
  draw_standing_things(pen, game)
  draw_shade(pen, game)
  if is_on_ridge { return }
  debris.draw_dust(pen, game.cat)
  figure.draw(pen, body, game.cat.mood, @expression, @seconds)
  draw_wagons_through_cat(pen, game, body)

  debris.draw_flying(pen, game, @aftermath)
}

// The shade pales while the cat is off the ridge, and swings to its next perch as it goes back.
fn draw_shade(pen: Pen, game: Game) {
  eye_x = F64(game.eye_x())
  (from_x, strength) = match game.cat.mood {
    :watching | :crouching(_, _) => (eye_x, 1.0)
    :leaping(_, _) => (eye_x, mix(1.0, 0.4, share_of(game.cat.ticks, cat.leap_ticks)))
    :pawing(_, _) => (eye_x, 0.4)
    :returning(_) => {
      share = ease(share_of(game.cat.ticks, cat.return_ticks))
      (mix(F64(game.perch_after(game.cat.pounces - 1)), eye_x, share), mix(0.4, 1.0, share))
    }
  }

  barns.draw_shade(pen, game.setting.barns, from_x, strength)
}

// The cat is big enough to cover several wagons, and the player mustn't lose track of them.
fn draw_wagons_through_cat(pen: Pen, game: Game, body: Pose) {
  pen.save()
  pen.global_alpha = 0.45
  for wagon in on_the_road(game) {
    if body.covers(Place.of(wagon.place())) { wagons.draw(pen, wagon) }
  }

  pen.restore()
}

type Thing = barn(Barn) | wagon(Wagon)

// What's nearer the bottom of the picture stands in front.
fn draw_standing_things(pen: Pen, game: Game) {
  things = game.setting.barns.map(barn => (barn.y, Thing.barn(barn)))
    + on_the_road(game).map(wagon => (wagon.place().y, Thing.wagon(wagon)))
  for (_, thing) in things.sorted_by(it => it.0) {
    match thing {
      :barn(barn) => barns.draw(pen, barn)
      :wagon(wagon) => wagons.draw(pen, wagon)
    }
  }
}

fn on_the_road(game: Game) -> List<Wagon> {
  game.wagons.filter(wagon => wagon.fate == :rolling and wagon.place().x > -60)
}

fn draw_twilight(pen: Pen, dusk: F64) {
  pen.save()
  pen.global_composite_operation = :multiply
  pen.fill_style = color_along([0xFFFFFF, 0xFFF6E6, 0xFFE6CC, 0xEFC8C0, 0x9A94CC], dusk)
  pen.fill_rect(0, 0, valley.width, valley.height)
  pen.restore()
}
