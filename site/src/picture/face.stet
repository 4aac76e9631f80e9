// The cat's head, drawn with the origin between its eyes.
import browser
import ../cat { Mood }
import ./blend { Place, mix }
import ./expression { Expression }
import ./paint { Pen, at, line, oval, shape }

pub const ginger = "#ec9440"
pub const stripe = "#c5651f"
pub const cream = "#fff0d6"
const ink = "#46241a"

// `look` is where the cat is looking, measured from its head.
pub fn draw(pen: Pen, mood: Mood, expression: Expression, look: Place, seconds: F64) {
  turn = look.x / (look.x.hypot(look.y) + 1.0)
  pen.rotate(if mood is :pawing(_, false) { 0.16 } else { -0.07 * turn })
  is_flat = mood is :crouching(_, _) | :leaping(_, _)
  mirrored(
    pen,
    () => draw_ear(pen, if is_flat { 0.42 } else { 0.16 - 0.22 * expression.excitement }),
  )
  line(pen, "#cf7428", 5, skull)
  shape(pen, "#f2a04c", skull)
  mirrored(pen, () => draw_stripes(pen))

  // The features slide toward what the cat is looking at, so that its head seems to turn.
  pen.translate(9.0 * turn, 0)
  openness = eye_openness(mood, expression, seconds)
  for x in [-37.0, 37.0] {
    at(
      pen,
      x,
      0,
      () => draw_eye(pen, openness, expression.excitement, turn, mood is :pawing(_, true)),
    )
  }

  draw_muzzle(pen, expression.excitement)
}

const skull = "M0 -60 C44 -60 76 -42 84 -6 L99 10 L88 14 L100 32 L84 33 L88 48 C60 70 30 74 0 74 C-30 74 -60 70 -88 48 L-84 33 L-100 32 L-88 14 L-99 10 L-84 -6 C-76 -42 -44 -60 0 -60Z"

fn mirrored(pen: Pen, draw_half: fn()) {
  for side in [-1.0, 1.0] {
    at(pen, 0, 0, () => {
      pen.scale(side, 1)
      draw_half()
    })
  }
}

fn draw_ear(pen: Pen, droop: F64) {
  pen.translate(48, -38)
  pen.rotate(droop)
  shape(pen, "#df8534", "M-30 -12 Q-8 -62 18 -74 Q36 -40 31 16Z")
  shape(pen, "#f3b0a0", "M-14 -12 Q-2 -44 15 -56 Q25 -32 21 4Z")
}

fn draw_stripes(pen: Pen) {
  shape(pen, stripe, "M0 -61 H6 Q5 -38 0 -24Z M15 -60 L28 -58 Q24 -42 16 -30Z")
  shape(pen, stripe, "M88 -3 Q76 0 66 8 Q80 9 94 5Z M92 18 Q76 18 64 24 Q80 29 96 25Z")
}

// A bored cat's eyes are half shut, and they widen with its interest.
fn eye_openness(mood: Mood, expression: Expression, seconds: F64) -> F64 {
  is_blinking = expression.excitement < 0.3 and seconds % 4.7 > 4.56
  if is_blinking or mood is :pawing(_, true) | :returning(_) { return 0.0 }
  if mood is :pawing(_, _) { return 0.85 }
  mix(0.62, 1.0, expression.excitement) * (1.0 - expression.sleepiness)
}

fn draw_eye(pen: Pen, openness: F64, excitement: F64, turn: F64, is_happy: Bool) {
  if openness < 0.12 {
    line(pen, ink, 4, if is_happy { "M-17 6 Q0 -14 17 6" } else { "M-18 2 Q0 15 18 2" })
    return
  }

  lid = mix(19.0, -32.0, openness)
  outline = "M-23 3 C-19 {lid} 19 {lid} 23 3 C20 25 -20 25 -23 3Z"
  line(pen, ink, 6, outline)
  shape(pen, "#c9e265", outline)
  pen.clip(Path2D(outline))
  (x, y) = (10.0 * turn, 5.0 - 3.0 * turn.abs())
  oval(pen, "#1e1620", x, y, mix(3.2, 17.0, excitement), 18)
  oval(pen, "#ffffff", x - 5.0, y - 5.0, 3.6, 3.6)
}

fn draw_muzzle(pen: Pen, excitement: F64) {
  oval(pen, cream, 0, 55, 19, 13)
  mirrored(pen, () => oval(pen, cream, 18, 41, 24, 17))
  mirrored(pen, () => {
    line(pen, ink, 2.4, "M0 33 V41 Q8 52 19 44")
    pen.rotate(-0.1 * excitement)
    line(pen, "#fffaf0", 1.8, "M34 38 Q80 24 128 30 M36 44 Q84 38 130 52 M34 49 Q76 52 114 72")
  })

  shape(pen, "#d9666a", "M-11 24 Q0 19 11 24 Q8 32 0 36 Q-8 32 -11 24Z")
}
