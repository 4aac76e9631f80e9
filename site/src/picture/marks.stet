// The marks that spell out what the cat is thinking.
import browser
import ../cat { Cat }
import ../game { Game }
import ../wagon { Wagon, full_interest }
import ./blend { Place, color_along, ease, share_of }
import ./expression { Expression }
import ./paint { Pen, at, line, oval, ring, shape }
import ../valley

// A beam from the cat's eyes to whatever it's watching.
pub fn draw_gaze(pen: Pen, game: Game, expression: Expression) {
  if game.gaze is none { return }
  eye = Place { x: F64(game.eye_x()), y: F64(valley.eye_y) }
  look = expression.look
  pen.save()
  pen.global_alpha = 0.3 + 0.35 * expression.excitement
  beam = pen.create_linear_gradient(eye.x, eye.y, look.x, look.y)
  beam.add_color_stop(0.1, "rgb(255 255 220 / 0)")
  beam.add_color_stop(1, "rgb(255 255 220 / 0.8)")
  pen.fill_style = beam
  pen.fill(Path2D("M{eye.moved(-30, 0).xy()} h60 L{look.moved(58, 0).xy()} a58 20 0 0 1 -116 0Z"))
  oval(pen, "#ffffe8", look.x, look.y, 58, 20)
  pen.restore()
}

// A ring over a wagon fills with the cat's interest in it. It's blue for a cart, and reddens for
// hay.
pub fn draw_interest(pen: Pen, wagon: Wagon, is_watched: Bool) {
  share = share_of(wagon.interest, full_interest)
  if share < 0.02 and not is_watched { return }
  place = Place.of(wagon.place()).moved(0, if wagon.load == :full { -76.0 } else { -64.0 })
  color = if wagon.is_loaded() {
    color_along([0xFFC83D, 0xFF8A2B, 0xFF3B2E], share)
  } else {
    "#5fe3ec"
  }

  at(pen, place.x, place.y, () => {
    if is_watched { pen.scale(1.2, 1.2) } else { pen.scale(0.85, 0.85) }
    oval(pen, "rgb(36 28 46 / 0.82)", 0, 0, 15, 15)
    ring(pen, color, 5, 0, 0, 11, share: share)
    if is_watched {
      shape(pen, "#e4f59a", "M-7 0 Q0 -8 7 0 Q0 8 -7 0Z")
      oval(pen, "#1e1620", 0, 0, 1.6, 3.6)
    }
  })
}

// The circle is exactly the reach of the paws. A shadow grows to fill it as they come down.
pub fn draw_landing_spot(pen: Pen, pouncer: Cat) {
  (spot, ticks) = match pouncer.mood {
    :crouching(aim, _) => (aim, pouncer.ticks)
    :leaping(aim, _) => (aim, cat.crouch_ticks + pouncer.ticks)
    else => return
  }

  reach = F64(cat.reach)
  grown = reach * share_of(ticks, cat.crouch_ticks + cat.leap_ticks)
  at(pen, F64(spot.x), F64(spot.y), () => {
    oval(pen, "rgb(226 44 36 / 0.25)", 0, 0, reach, reach)
    oval(pen, "rgb(170 20 24 / 0.35)", 0, 0, grown, grown)
    ring(pen, "#e22c24", 4, 0, 0, reach)
    draw_paw_print(pen)
  })
}

fn draw_paw_print(pen: Pen) {
  color = "rgb(255 246 224 / 0.9)"
  shape(
    pen,
    color,
    "M0 -2 C10 -2 19 12 15 18 C11 23 5 19 0 19 C-5 19 -11 23 -15 18 C-19 12 -10 -2 0 -2Z",
  )
  for (x, y) in [(-20.0, -4.0), (-8.0, -15.0), (8.0, -15.0), (20.0, -4.0)] {
    oval(pen, color, x, y, 5.5, 7.5, tilt: x / 45.0)
  }
}

// A dial on the ridge runs down until the cat is watching again.
pub fn draw_respite(pen: Pen, game: Game) {
  ticks = game.cat.ticks_distracted()
  if ticks == 0 or game.is_over() { return }
  next_perch =
    game.perch_after(game.cat.pounces + (if game.cat.mood is :pawing(_, _) { 1 } else { 0 }))
  at(pen, F64(next_perch), 40, () => {
    pen.global_alpha = ease(share_of(ticks, 12))
    oval(pen, "rgb(36 28 46 / 0.82)", 0, 0, 27, 27)
    ring(pen, "#b7f06a", 7, 0, 0, 20, share: share_of(ticks, cat.catch_ticks + cat.return_ticks))
    line(pen, "#fff6e0", 2.4, "M-10 -2 Q0 8 10 -2 M-7 2 l-2 4 M0 4 v4 M7 2 l2 4")
  })
}

// The call of the horn spreads from the farmhouse across the whole valley.
pub fn draw_horn_call(pen: Pen, loudness: F64, seconds: F64) {
  if loudness < 0.02 { return }
  for wave in 0..5 {
    share = (seconds * 0.9 + F64(wave) / 5.0) % 1.0
    color = "rgb(255 250 225 / {(0.5 * loudness * (1.0 - share)).to_fixed(2)})"
    ring(pen, color, 4.0 + 12.0 * share, 1146, 262, 24.0 + 1250.0 * share)
  }
}
