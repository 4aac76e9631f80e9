// The few strokes that the whole picture is made of.
import browser
import math { tau }

pub type Pen = CanvasRenderingContext2D

pub fn oval(pen: Pen, color: Str, x: F64, y: F64, across: F64, down: F64, tilt: F64 = 0.0) {
  pen.fill_style = color
  pen.begin_path()
  pen.ellipse(x, y, across, down, tilt, 0, tau)
  pen.fill()
}

pub fn block(pen: Pen, color: Str, x: F64, y: F64, width: F64, height: F64, corner: F64 = 0.0) {
  pen.fill_style = color
  pen.begin_path()
  pen.round_rect(x, y, width, height, corner)
  pen.fill()
}

// `path` is written as in SVG, here and in `line`.
pub fn shape(pen: Pen, color: Str, path: Str) {
  pen.fill_style = color
  pen.fill(Path2D(path))
}

pub fn line(pen: Pen, color: Str, width: F64, path: Str) {
  take_brush(pen, color, width)
  pen.stroke(Path2D(path))
}

// `share` is how much of the ring to draw, clockwise from the top.
pub fn ring(pen: Pen, color: Str, width: F64, x: F64, y: F64, radius: F64, share: F64 = 1.0) {
  take_brush(pen, color, width)
  pen.begin_path()
  pen.arc(x, y, radius, -tau / 4.0, tau * (share - 0.25))
  pen.stroke()
}

fn take_brush(pen: Pen, color: Str, width: F64) {
  pen.stroke_style = color
  pen.line_width = width
  pen.line_cap = :round
  pen.line_join = :round
}

// Runs `draw` with the origin at x and y, and then puts the pen back as it was.
pub fn at(pen: Pen, x: F64, y: F64, draw: fn()) {
  pen.save()
  pen.translate(x, y)
  draw()
  pen.restore()
}
