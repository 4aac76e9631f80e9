// Everything on the ground that never moves. It's painted once for each evening.
import browser
import random { Rng }
import ../valley { Lane, Point, Road, Valley }
import ./blend { Place }
import ./paint { Pen, at, block, line, oval, shape }

pub fn draw(pen: Pen, valley: Valley, seed: Int) {
  var rng = random.new(seed)
  draw_hills(pen, edit rng)
  draw_meadow(pen)
  for index, lane in valley.lanes {
    if index % 2 == 0 { draw_stubble(pen, lane.road) }
  }

  draw_yard(pen)
  for _ in 0..520 { draw_tuft(pen, edit rng) }
  for lane in valley.lanes { draw_road(pen, lane.road) }
  draw_fence(pen, valley.lanes)
  draw_farmhouse(pen)
}

fn draw_hills(pen: Pen, edit rng: Rng) {
  shape(pen, "#8aa36a", "M0 196 Q140 170 330 214 T760 206 T1200 180 V300 H0Z")
  shape(pen, "#d9bd6a", "M0 214 Q120 196 300 236 L260 270 H0Z")
  shape(pen, "#74975a", "M200 250 Q520 196 820 226 T1200 206 V300 H200Z")
  for _ in 0..46 {
    x = 1200.0 * rng.float()
    draw_tree(pen, x, 232.0 + 14.0 * rng.float(), 0.4 + 0.3 * rng.float())
  }
}

fn draw_meadow(pen: Pen) {
  grass = pen.create_linear_gradient(0, 240, 0, 720)
  grass.add_color_stop(0, "#b4be68")
  grass.add_color_stop(0.5, "#9db95c")
  grass.add_color_stop(1, "#7fa650")
  pen.fill_style = grass
  pen.fill(Path2D("M0 252 Q300 236 600 246 T1200 240 V720 H0Z"))
}

// A strip of mown field follows the road, with its rows of cut stalks.
fn draw_stubble(pen: Pen, road: Road) {
  path = road_path(road)
  at(pen, 0, 44, () => line(pen, "rgb(226 198 104 / 0.6)", 64, path))
  pen.set_line_dash([3, 9])
  for drop in [28.0, 41.0, 54.0, 67.0] {
    at(pen, drop, drop, () => line(pen, "rgb(160 125 50 / 0.35)", 2.5, path))
  }

  pen.set_line_dash(List<F64>())
}

fn draw_yard(pen: Pen) {
  shape(pen, "#cdb27a", "M{valley.fence_x} 262 Q1150 250 1200 254 V720 H{valley.fence_x}Z")
}

fn draw_tuft(pen: Pen, edit rng: Rng) {
  at(pen, 1080.0 * rng.float(), 262.0 + 458.0 * rng.float(), () => {
    match rng.below(9) {
      0 => oval(pen, "#fff6dd", 0, 0, 2, 2)
      1 => oval(pen, "#d9583f", 0, 0, 2.2, 2)
      else => line(pen, "rgb(72 110 48 / 0.35)", 1.4, "M-3 -4 L-1 0 M0 -6 V0 M4 -4 L2 0")
    }
  })
}

fn road_path(road: Road) -> Text {
  "M" + List.filled_by(68, step => Place.of(road.point_at(step * 20 - 80)).xy()).join(" L")
}

fn draw_road(pen: Pen, road: Road) {
  path = road_path(road)
  at(pen, 0, 2, () => line(pen, "rgb(96 104 48 / 0.4)", 31, path))
  line(pen, "#ecd7a4", 28, path)
  for rut in [-5.0, 5.0] { at(pen, 0, rut, () => line(pen, "#dcc189", 3, path)) }
}

fn draw_fence(pen: Pen, lanes: [Lane]) {
  x = F64(valley.fence_x)
  for y in 268..730 by 12 {
    gate = Point { x: valley.fence_x, y }
    if lanes.any(lane => lane.road.point_at(gate.x).is_within(22, gate)) { continue }
    oval(pen, "#56783f", x + F64(y * 7 % 5) - 2.0, F64(y), 11, 10)
    oval(pen, "#6c9049", x + F64(y * 7 % 5) - 4.0, F64(y) - 3.0, 7, 6)
  }

  for lane in lanes {
    y = F64(lane.road.point_at(valley.fence_x).y)
    for post in [y - 34.0, y + 8.0] { block(pen, "#fbf1d9", x - 3.0, post, 6, 20, corner: 2) }
  }
}

fn draw_farmhouse(pen: Pen) {
  draw_tree(pen, 1188, 262, 1.0)
  at(pen, 1146, 276, () => {
    oval(pen, "rgb(60 50 30 / 0.2)", 0, 0, 40, 5)
    block(pen, "#8c5a44", 12, -58, 8, 20)
    block(pen, "#fbf1d9", -30, -26, 60, 26)
    shape(pen, "#b58a45", "M-36 -24 Q-30 -50 -20 -50 H20 Q30 -50 36 -24Z")
    block(pen, "#3f7f86", -5, -17, 10, 17, corner: 2)
    for x in [-22.0, 13.0] { block(pen, "#f5b942", x, -18, 9, 9, corner: 1) }
  })
}

fn draw_tree(pen: Pen, x: F64, y: F64, size: F64) {
  at(pen, x, y, () => {
    pen.scale(size, size)
    block(pen, "#6b5138", -2.5, -14, 5, 14)
    oval(pen, "#4f7548", 0, -28, 17, 19)
    oval(pen, "#668d50", -4, -32, 11, 12)
  })
}
