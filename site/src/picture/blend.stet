// Smooth changes of numbers, places and colors.
import ../valley { Point }

pub data Place { x: F64, y: F64 }

pub fn Place.of(point: Point) -> Place { Place { x: F64(point.x), y: F64(point.y) } }

pub fn Place.moved(self, dx: F64, dy: F64) -> Place { Place { x: @x + dx, y: @y + dy } }

pub fn Place.toward(self, other: Place, share: F64) -> Place {
  Place { x: mix(@x, other.x, share), y: mix(@y, other.y, share) }
}

// The place as an SVG path has it.
pub fn Place.xy(self) -> Text { "{@x.to_fixed(1)} {@y.to_fixed(1)}" }

pub fn mix(from: F64, to: F64, share: F64) -> F64 { from + (to - from) * share }

// Goes from 0 to 1 as `share` does, but starts and ends gently.
pub fn ease(share: F64) -> F64 {
  inside = share.clamp(0.0, 1.0)
  inside * inside * (3.0 - 2.0 * inside)
}

// The share of a gap to close in one frame, so that it closes as quickly at any frame rate.
pub fn catching_up(effort: F64) -> F64 { 1.0 - (-effort).exp() }

pub fn share_of(part: Int, whole: Int) -> F64 { F64(part) / F64(whole) }

// The color that's `share` of the way along a ramp of evenly spaced colors, each as 0xRRGGBB.
pub fn color_along(ramp: [Int], share: F64) -> Text {
  position = share.clamp(0.0, 1.0) * F64(ramp.size - 1)
  index = position.floor().to_int_clamped(0, ramp.size - 2)
  channels = [16, 8, 0].map(shift => {
    (from, to) = ((ramp[index] >> shift) & 255, (ramp[index + 1] >> shift) & 255)
    mix(F64(from), F64(to), position - F64(index)).to_fixed(0)
  })

  "rgb({channels.join(" ")})"
}

expect color_along([0x000000, 0x2040FE, 0xFFFFFF], 0.25) == "rgb(16 32 127)"
expect color_along([0x000000, 0x2040FE, 0xFFFFFF], 1.5) == "rgb(255 255 255)"
