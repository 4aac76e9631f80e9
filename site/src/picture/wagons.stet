// A wagon, with its horse, its wagoner and as many bales as it really carries.
import browser
import ../loads { Load, hairs_per_pace, top_speed }
import ../wagon { Wagon }
import ./aftermath { stack_slot }
import ./blend { share_of }
import ./paint { Pen, at, block, line, oval, ring }

pub fn draw(pen: Pen, wagon: Wagon, has_hay: Bool = true) {
  place = wagon.place()
  rise = wagon.road.point_at(place.x + 25).y - wagon.road.point_at(place.x - 25).y
  heading = if wagon.is_loaded() { 1.0 } else { -1.0 }
  paces = heading * share_of(wagon.hairs_across, hairs_per_pace)
  effort = share_of(wagon.speed, top_speed)
  at(pen, F64(place.x), F64(place.y) + 5.0, () => {
    pen.rotate(share_of(rise, 50).atan())
    pen.scale(1.1 * heading, 1.1)
    oval(pen, "rgb(60 45 20 / 0.22)", 6, 0, 44, 5)
    at(pen, 34, 0, () => draw_horse(pen, wagon.load, paces, effort))
    draw_body(pen, wagon.load, paces)

    // Whatever rides on the wagon bounces, and more so at a trot.
    pen.translate(0, -2.0 * effort * (paces / 4.0).sin().abs())
    if has_hay { draw_hay(pen, wagon.load) }
    draw_wagoner(pen, wagon.load)
  })
}

pub fn draw_rider(pen: Pen, load: Load, paces: F64) {
  at(pen, -16, -1, () => draw_wagoner(pen, load))
  draw_horse(pen, load, paces, 1.0)
}

table color(load: Load) -> Str {
  :empty => "#1f8a94"
  :half  => "#c8662e"
  :full  => "#8a3b2a"
}

table coat(load: Load) -> Str {
  :empty => "#8d8a94"
  :half  => "#96603a"
  :full  => "#4a3730"
}

table length(load: Load) -> F64 {
  :empty => 34.0
  :half  => 42.0
  :full  => 54.0
}

// The wagon without its horse or its load, which is also what the cat sends flying.
pub fn draw_body(pen: Pen, load: Load, paces: F64) {
  back = 16.0 - length(load)
  line(pen, "#5c4028", 2, "M14 -15 L34 -18")
  block(pen, color(load), back, -20, length(load), 9, corner: 2)
  if load == :empty {
    line(pen, color(load), 2, "M-17 -28 H8 M-17 -28 V-20 M-9 -28 V-20 M0 -28 V-20 M8 -28 V-20")
    at(pen, -3, -10, () => draw_wheel(pen, 10, paces))
  } else {
    at(pen, back + 10.0, -9, () => draw_wheel(pen, 9, paces))
    at(pen, 8, -7.5, () => draw_wheel(pen, 7.5, paces))
  }
}

fn draw_wheel(pen: Pen, radius: F64, paces: F64) {
  pen.rotate(paces / radius)
  pen.scale(radius / 10.0, radius / 10.0)
  line(pen, "#fbe9c0", 1.6, "M-9 0 H9 M-4.5 -7.8 L4.5 7.8 M4.5 -7.8 L-4.5 7.8")
  ring(pen, "#42302a", 2.6, 0, 0, 9)
  oval(pen, "#42302a", 0, 0, 2.2, 2.2)
}

fn draw_hay(pen: Pen, load: Load) {
  for number in 0..load.bales {
    slot = stack_slot(number, if load == :full { 3 } else { 2 })
    at(pen, slot.x + 14.0 - length(load) / 2.0, slot.y - 20.0, () => draw_bale(pen))
  }
}

fn draw_wagoner(pen: Pen, load: Load) {
  block(pen, if load == :empty { "#fbf1d9" } else { "#3d5a8a" }, 11, -30, 8, 11, corner: 3)
  oval(pen, "#f0c29a", 15.5, -33, 3.6, 3.6)
  line(pen, "#7a5226", 2.2, "M10 -35.5 H21 M14 -37.5 H17")
}

pub fn draw_bale(pen: Pen) {
  block(pen, "#a9741c", -8.5, -6.5, 17, 13, corner: 3.5)
  block(pen, "#ffd34f", -7.5, -5.5, 15, 10.5, corner: 3)
  line(pen, "#d19a26", 1.1, "M-3 -5 V4.5 M3 -5 V4.5")
}

fn draw_horse(pen: Pen, load: Load, paces: F64, effort: F64) {
  if load == :empty { pen.scale(0.88, 0.88) }
  stride = (paces / 4.0).sin() * 5.0 * effort.sqrt()
  for (hip, swing) in [(-8.0, stride), (-5.0, -stride), (5.0, -stride), (8.0, stride)] {
    line(pen, coat(load), 3, "M{hip} -14 l{swing.to_fixed(1)} 13")
  }

  line(pen, "#2f2420", 2.5, "M-11 -20 q-4 2 -4 10")
  oval(pen, coat(load), 0, -17, 12, 6.5)
  line(pen, coat(load), 6.5, "M8 -19 L13 -28 L19 -24")
  line(
    pen,
    "#2f2420",
    2.2,
    if load == :empty { "M12 -31 l-3 -7 M14 -31 l0 -7" } else { "M5 -23 L11 -32" },
  )
  line(pen, "#f2d9a0", 2, "M6 -24 L11 -19")
}
