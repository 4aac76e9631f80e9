// The sky, which is the game's clock. `dusk` goes from 0 as the evening begins to 1 at nightfall.
import browser
import ./blend { color_along, ease, mix }
import ./paint { Pen, at, oval, shape }

const horizon = 230.0

pub fn draw(pen: Pen, dusk: F64, seconds: F64) {
  glow = pen.create_linear_gradient(0, 0, 0, horizon)
  glow.add_color_stop(0, color_along([0x7FB8D4, 0x8FA6CF, 0x7A6BB0, 0x2B2A63], dusk))
  glow.add_color_stop(0.8, color_along([0xFDEBC0, 0xFFD79A, 0xFFA877, 0xB9628A], dusk))
  pen.fill_style = glow
  pen.fill_rect(0, 0, 1200, horizon + 20.0)

  draw_stars(pen, ease(dusk * 4.0 - 3.0))
  draw_sun(pen, dusk)
  for index, y in [52.0, 96.0, 34.0, 74.0] {
    x = (F64(index) * 370.0 + 230.0 + seconds * (3.0 + F64(index))) % 1500.0 - 150.0
    at(pen, x, y, () => draw_cloud(pen, dusk))
  }

  shape(pen, color_along([0xA9B4CF, 0xA79BC0, 0x6F639C], dusk), mountains)
}

const mountains = "M0 176 L48 158 L104 182 L170 166 L262 116 L318 150 L372 132 L470 176 L640 150 L800 172 L905 120 L958 146 L1030 98 L1110 150 L1152 134 L1200 158 V250 H0Z"

fn draw_sun(pen: Pen, dusk: F64) {
  (x, y) = (mix(150.0, 104.0, dusk), mix(56.0, 212.0, dusk))
  for radius in [92.0, 64.0, 44.0] { oval(pen, "rgb(255 240 200 / 0.2)", x, y, radius, radius) }
  oval(pen, color_along([0xFFFBE6, 0xFFEBA8, 0xFF9D5C], dusk), x, y, 30, 30)
}

fn draw_stars(pen: Pen, brightness: F64) {
  if brightness == 0.0 { return }
  for index in 1..40 {
    (x, y) = (F64(index * 379 % 1200), F64(index * index * 31 % 130))
    oval(pen, "rgb(255 250 230 / {brightness.to_fixed(2)})", x, y, 1.4, 1.4)
  }
}

fn draw_cloud(pen: Pen, dusk: F64) {
  pen.global_alpha = 0.7 - 0.3 * dusk
  color = color_along([0xFFFFFF, 0xFFE9D6, 0xE9A6B4], dusk)
  shape(
    pen,
    color,
    "M-62 10 a12 12 0 0 1 14 -15 a20 20 0 0 1 34 -12 a17 17 0 0 1 32 4 a15 15 0 0 1 24 9 a9 9 0 0 1 14 14Z",
  )
}
