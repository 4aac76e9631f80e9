// The canvas, and the loop that plays and paints each frame.
import browser
import ./picture/land
import ./picture/paint { Pen }
import ./picture/scene { Scene }
import ./session { Outing }
import ./valley

// The evening and the width that the canvases are ready for.
var painted: (Outing, Int)? = none

pub view Screen() {
  <canvas
    id="valley"
    role="img"
    aria-label="A valley at harvest time, with a giant cat lying across it"
    on.mount={await animate(element)}
  ></canvas>
}

fn animate(canvas: HTMLCanvasElement) {
  backdrop = document.create_element("canvas").as<HTMLCanvasElement>() else return

  // When the graphics driver restarts, a canvas comes back blank and its pen forgets the scale.
  for surface in [canvas, backdrop] { surface.on_contextrestored(_ => @painted = none) }

  @painted = none
  var scene = Scene {}, attempt = session.attempt
  var last_frame = await Window.next_frame()
  loop {
    now = await Window.next_frame()

    // A hidden tab gets no frames, so a long gap counts as a short one.
    seconds = min(now - last_frame, 100.0) / 1000.0
    last_frame = now
    session.pass(seconds)
    if attempt != session.attempt {
      attempt = session.attempt
      scene = Scene {}
    }

    if session.phase != :paused { scene.follow(session.game, session.is_blowing, seconds) }
    pixels = pixels_across()
    if @painted != (session.outing, pixels) {
      @painted = (session.outing, pixels)
      _ = resized(canvas, pixels)
      paint_backdrop(backdrop, pixels)
    }

    is_calm = Window.matches_media("(prefers-reduced-motion: reduce)")
    if canvas.get_context("2d") is some(pen) { scene.draw(pen, session.game, backdrop, is_calm) }
  }
}

fn paint_backdrop(backdrop: HTMLCanvasElement, pixels: Int) {
  seed = match session.outing {
    :day(day) => Int(day)
    :long(number, evening) => number + evening
  }

  if resized(backdrop, pixels) is some(pen) { land.draw(pen, session.course.valley, seed) }
}

// Enough for a sharp picture at the largest size that fits the window.
fn pixels_across() -> Int {
  (width, height) = Window.size()
  fitted = min(width, height * valley.width / valley.height)
  (F64(fitted) * window.device_pixel_ratio).to_int_clamped(600, 2400)
}

// Clears a canvas to a new size, and gives a pen that measures it in paces.
fn resized(canvas: HTMLCanvasElement, pixels: Int) -> Pen? {
  canvas.width = pixels
  canvas.height = pixels * valley.height / valley.width
  pen = try canvas.get_context("2d")
  scale = F64(pixels) / F64(valley.width)
  pen.scale(scale, scale)
  pen
}
