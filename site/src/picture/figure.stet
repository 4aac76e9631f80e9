// The whole cat, hung on a pose.
import browser
import ../cat { Mood }
import ./blend { Place, mix }
import ./expression { Expression }
import ./face { cream, ginger, stripe }
import ./paint { Pen, at, line, oval, shape }
import ./pose { Pose }

const shadow = "rgb(50 45 20 / 0.22)"
const tail_width = 34.0

pub fn draw(pen: Pen, pose: Pose, mood: Mood, expression: Expression, seconds: F64) {
  chest = pose.head.moved(34.0 * pose.side, 44)
  draw_shadow(pen, pose)
  at(pen, 0, -pose.height, () => {
    draw_tail(pen, pose, expression)
    draw_hind_leg(pen, pose)
    draw_trunk(pen, chest, pose.haunch)
    at(
      pen,
      pose.haunch.x,
      pose.haunch.y,
      () => draw_haunch(pen, if pose.side < 0.0 { -1.0 } else { 1.0 }),
    )
    at(pen, pose.hind_paw.x, pose.hind_paw.y, () => draw_paw(pen, 0.85))
    oval(pen, cream, pose.head.x, pose.head.y + 72.0, 46, 38)
    for side in [-1.0, 1.0] {
      pat = if mood is :pawing(_, true) {
        26.0 * max((seconds * 9.0).sin() * side, 0.0)
      } else {
        0.0
      }

      draw_leg(pen, pose.head.moved(side * 46.0, 56), pose.paws.moved(side * pose.spread, -pat))
    }

    look = expression.look.moved(-pose.head.x, -pose.head.y)
    at(pen, pose.head.x, pose.head.y, () => face.draw(pen, mood, expression, look, seconds))
  })
}

fn draw_shadow(pen: Pen, pose: Pose) {
  middle = pose.paws.toward(pose.hind_paw, 0.6)
  (dx, dy) = (pose.hind_paw.x - pose.paws.x, pose.hind_paw.y - pose.paws.y)
  oval(
    pen,
    shadow,
    middle.x,
    middle.y,
    dx.abs() / 2.0 + 130.0,
    30.0 + dy.abs() / 3.0,
    tilt: dy * dx / 50_000.0,
  )
}

fn draw_trunk(pen: Pen, chest: Place, haunch: Place) {
  line(pen, "#d57c2e", 140, "M{chest.moved(0, 5).xy()} L{haunch.moved(0, 8).xy()}")
  line(pen, ginger, 140, "M{chest.moved(0, -5).xy()} L{haunch.moved(0, -8).xy()}")

  // The stripes hang from the spine, whichever way it runs.
  (left, right) = if chest.x < haunch.x { (chest, haunch) } else { (haunch, chest) }
  for share in [0.2, 0.36, 0.52, 0.68, 0.84] {
    place = left.toward(right, share)
    at(pen, place.x, place.y - 6.5, () => {
      pen.rotate((right.y - left.y).atan2(right.x - left.x))
      shape(pen, stripe, "M-12 -69.5 H12 Q14 -30 2 8 Q-2 -30 -12 -69.5Z")
    })
  }
}

fn draw_haunch(pen: Pen, side: F64) {
  pen.scale(side, 1)
  oval(pen, "#d57c2e", 6, 12, 84, 72)
  oval(pen, ginger, 10, 5, 80, 72)
  shape(pen, stripe, "M18 -67 Q32 -65 42 -61 Q24 -34 -8 -22 Q14 -42 18 -67Z")
  shape(pen, stripe, "M62 -50 Q72 -42 78 -33 Q50 -4 10 4 Q48 -18 62 -50Z")
  shape(pen, stripe, "M89 -6 Q91 6 89 17 Q62 34 26 32 Q66 20 89 -6Z")
}

fn draw_hind_leg(pen: Pen, pose: Pose) {
  hock = Place { x: pose.haunch.x + 44.0 * pose.side, y: pose.hind_paw.y - 8.0 }
  line(pen, "#d57c2e", 42, "M{pose.haunch.xy()} L{hock.xy()} L{pose.hind_paw.moved(0, -4).xy()}")
}

fn draw_leg(pen: Pen, shoulder: Place, paw: Place) {
  path = "M{shoulder.xy()} L{paw.moved(0, -10).xy()}"
  line(pen, "#d57c2e", 54, path)
  line(pen, ginger, 47, path)
  at(pen, paw.x, paw.y, () => draw_paw(pen, 1.0))
}

fn draw_paw(pen: Pen, size: F64) {
  pen.scale(size, size)
  oval(pen, "#e3c9a2", 0, 2, 32, 22)
  oval(pen, cream, 0, -1, 31, 20)
  line(pen, "#c9a57a", 2.4, "M-10 8 V19 M10 8 V19")
}

// The tail lies along the ridge while the cat is bored, and rises and lashes as it gets keen. A
// crouch lifts the rump, so then the tail starts lower and leans back, to stay in the picture.
fn tail_joints(pose: Pose, expression: Expression) -> List<Place> {
  var joints: List<Place> = [pose.haunch.moved(66.0 * pose.side, 22.0 + 30.0 * pose.crouch)]
  lean = 0.4 * pose.crouch
  for index in 0..18 {
    along = F64(index) / 18.0
    lash =
      (expression.tail_swing - 3.0 * along).sin() * along * mix(0.45, 1.2, expression.excitement)
    angle = mix(-0.35 + 2.2 * along * along, 0.5 + 1.7 * along, expression.excitement) + lash - lean
    joints.push(joints[index].moved(11.0 * angle.cos() * pose.side, -11.0 * angle.sin()))
  }

  joints
}

fn draw_tail(pen: Pen, pose: Pose, expression: Expression) {
  joints = tail_joints(pose, expression)
  path = "M" + joints.map(joint => joint.xy()).join(" L")
  line(pen, ginger, tail_width, path)
  pen.save()
  pen.stroke_style = stripe
  pen.line_cap = :butt
  pen.set_line_dash([13, 19])
  pen.stroke(Path2D(path))
  pen.restore()
  line(pen, cream, tail_width + 0.5, "M{joints[17].xy()} L{joints[18].xy()}")
}
