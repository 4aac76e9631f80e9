// The barns, and the shade that shows what they hide from the cat.
import browser
import ../valley { Barn }
import ./blend { Place }
import ./paint { Pen, at, block, line, oval, shape }

// One shape holds all of the shade, so that it's no darker where two barns' overlap.
pub fn draw_shade(pen: Pen, barns: [Barn], eye_x: F64, strength: F64) {
  pen.save()
  pen.clip(Path2D("M0 0 H{valley.fence_x} V{valley.height} H0Z"))
  pen.global_alpha = strength
  shape(pen, "rgb(28 44 96 / 0.36)", barns.map(barn => shade_path(barn, eye_x)).join(" "))
  pen.restore()
}

fn shade_path(barn: Barn, eye_x: F64) -> Text {
  eye = Place { x: eye_x, y: F64(valley.eye_y) }
  stretch = blend.share_of(valley.height - valley.eye_y, barn.y - valley.eye_y)
  left = Place { x: F64(barn.left), y: F64(barn.y) }
  right = Place { x: F64(barn.right), y: F64(barn.y) }
  "M{left.xy()} L{right.xy()} L{eye.toward(right, stretch).xy()} L{eye.toward(left, stretch).xy()}Z"
}

pub fn draw(pen: Pen, barn: Barn) {
  width = F64(barn.right - barn.left)
  at(pen, F64(barn.left), F64(barn.y), () => {
    block(pen, "#a8402f", 0, -38, width, 38)
    planks = List.filled_by((barn.right - barn.left) / 10, plank => "M{plank * 10 + 8} -36 V-1")
    line(pen, "#933527", 1.2, planks.join(" "))
    block(pen, "#7d6f66", 0, -4, width, 4)
    draw_roof(pen, width)
    at(pen, width / 2.0, 0, () => draw_doors(pen))
  })
}

fn draw_roof(pen: Pen, width: F64) {
  block(pen, "rgb(50 15 15 / 0.3)", 0, -38, width, 7)
  shape(pen, "#5d5566", "M-6 -35 L8 -66 H{width - 8.0} L{width + 6.0} -35Z")
  line(pen, "#6f6779", 1.5, "M0 -45 H{width} M4 -55 H{width - 4.0}")
  line(pen, "#8a8092", 3, "M8 -66 H{width - 8.0}")
}

fn draw_doors(pen: Pen) {
  shape(pen, "#b84a36", "M-22 0 V-36 L0 -58 L22 -36 V0Z")
  line(pen, "#fbf1d9", 3, "M-25 -34 L0 -59 L25 -34")
  line(pen, "#fbf1d9", 2, "M-14 -1 V-27 H14 V-1 M-14 -27 L14 -1 M14 -27 L-14 -1")
  oval(pen, "#f5c95c", 0, -40, 4.5, 4.5)
  for x in [-44.0, 34.0] { block(pen, "#4a2a2a", x, -24, 10, 10, corner: 1) }
}
