// A boto: a long beak, a domed forehead, a low ridge for a fin, and broad flippers.
// Its body is a chain of discs along a spine, so it can face any way and bend as it swims.
import browser
import math { pi, tau }
import ./brush { Pen }
import ./space { Point, blend, heading, point, project }
import ./swimmer { Swimmer }

pub table Looks | size: F64 | line: Literal | skin: Literal | fin: Literal | shine: Literal {
  mother        | 1.25      | "#9c3f68"     | "#f99cba"     | "#ec7da5"    | "#ffd0dc"
  calf          | 0.85      | "#7a4f86"     | "#e5b4d8"     | "#cc95c6"    | "#fbe2f2"
}

// The body's radius at even steps from the tail to the forehead.
const girth = [0.03, 0.042, 0.066, 0.1, 0.13, 0.148, 0.15, 0.138, 0.118, 0.112, 0.095]
const discs = 30

// `leap` runs from 0 to 1 through a jump, and is 0 otherwise.
pub data Pose { swimmer: Swimmer, looks: Looks, surface: F64, leap: F64 }

// A point of the body in the picture. `along` runs from 0 at the tail to 1 at the forehead.
fn Pose.at(self, along: F64, side: F64 = 0.0, up: F64 = 0.0) -> Point {
  forward = (along - 0.58) * 0.72
  tailward = max(0.75 - along, 0.0)
  sideways = side
    + @swimmer.bend * forward * forward * 1.3
    + tailward * tailward * 0.09 * (@swimmer.beat * 0.5).sin()
  arch = (@swimmer.beat + along * 4.0).sin() * (0.012 + 0.07 * tailward) - forward * forward * 0.3

  // She goes up nose first, and comes down nose first.
  pitch = (@leap * tau).sin() * 0.75
  jump = (@leap * pi).sin() * (0.7 - forward * forward * 0.7) + forward * pitch.sin() * 0.8
  offset = heading(@swimmer.angle) * (forward * pitch.cos())
    + heading(@swimmer.angle + pi / 2.0) * sideways
  project(@swimmer.place + offset * @looks.size, @surface)
    - point(0.0, (0.05 + up + arch + jump) * @looks.size)
}

pub fn draw(pen: Pen, pose: Pose, time: F64) {
  draw_wake(pen, pose, time)
  looks = pose.looks
  pen.begin_path()
  add_fins(pen, pose)
  brush.stroke(pen, looks.line, 0.04)
  brush.fill(pen, looks.fin)

  beak = [pose.at(1.0, up: -0.03), pose.at(1.36, up: 0.02)]
  brush.line(pen, beak, looks.line, 0.058 * looks.size + 0.04)
  draw_body(pen, pose, 1.0, 0.02, 0.0, looks.line)
  brush.line(pen, beak, looks.skin, 0.058 * looks.size)
  draw_body(pen, pose, 1.0, 0.0, 0.0, looks.fin)
  draw_body(pen, pose, 0.86, 0.0, 0.14, looks.skin)
  draw_body(pen, pose, 0.3, 0.0, 0.52, looks.shine)
  draw_ridge(pen, pose)
  draw_eyes(pen, pose)
}

// `thickness` and `lift` are fractions of the body's radius, and `margin` is added to it.
fn draw_body(pen: Pen, pose: Pose, thickness: F64, margin: F64, lift: F64, color: Str) {
  pen.begin_path()
  for disc in 0..discs {
    at = disc * (girth.size - 1)
    radius = blend(girth[at / discs], girth[at / discs + 1], F64(at % discs) / F64(discs))
    width = radius * pose.looks.size * thickness + margin
    brush.add_oval(pen, pose.at(F64(disc) / F64(discs - 1), up: radius * lift), width, width)
  }

  brush.fill(pen, color)
}

fn add_fins(pen: Pen, pose: Pose) {
  paddle = (pose.swimmer.beat * 0.8).sin() * 0.04
  for side in [-1.0, 1.0] {
    brush.add_leaf(pen, pose.at(0.05), pose.at(-0.13, side: side * 0.21), 0.42)
    brush.add_leaf(
      pen,
      pose.at(0.76, side: side * 0.06),
      pose.at(0.52 + paddle, side: side * 0.29, up: -0.04),
      0.42,
    )
  }
}

fn draw_ridge(pen: Pen, pose: Pose) {
  ridge = [pose.at(0.64, up: 0.13), pose.at(0.42, up: 0.2), pose.at(0.28, up: 0.08)]
  pen.begin_path()
  brush.add_shape(pen, ridge)
  brush.fill(pen, pose.looks.fin)
  brush.stroke(pen, pose.looks.fin, 0.03)
}

// An eye is hidden when its side of the head is turned away.
fn draw_eyes(pen: Pen, pose: Pose) {
  for side in [-1.0, 1.0] {
    if heading(pose.swimmer.angle + side * 1.2).y < -0.42 { continue }
    eye = pose.at(0.98, side: side * 0.07, up: 0.02)
    brush.oval(pen, eye, 0.019, 0.019, "#3a1830")
  }
}

fn draw_wake(pen: Pen, pose: Pose, time: F64) {
  center = project(pose.swimmer.place, pose.surface)
  size = pose.looks.size
  tilt = project(heading(pose.swimmer.angle), 0.0).angle()
  pen.begin_path()
  brush.add_oval(pen, center + point(0.03, 0.11), 0.42 * size, 0.17 * size, tilt: tilt)
  brush.fill(pen, "rgb(5 45 75 / 0.25)")

  back = heading(pose.swimmer.angle) * -size
  for side in [-1.0, 1.0] {
    out = point(-back.y, back.x) * side
    wave = [back * -0.25 + out * 0.14, back * 0.3 + out * 0.27, back * 0.85 + out * 0.33]
    spots = wave.map(offset => project(pose.swimmer.place + offset, pose.surface))
    foam = "rgb(240 255 255 / {min(pose.swimmer.speed / 8.0, 0.7)})"
    brush.curve(pen, spots[0], spots[1], spots[2], foam, 0.045)
  }

  life = (time * 0.4 + size).floor_mod(1.0)
  calm = 1.0 - min(pose.swimmer.speed, 1.0)
  pen.begin_path()
  brush.add_oval(pen, center, (0.3 + 0.22 * life) * size, (0.22 + 0.16 * life) * size)
  brush.stroke(pen, "rgb(240 255 255 / {2.0 * life * (1.0 - life) * calm})", 0.02)
}

const heart_seconds = 1.8

// `joy` is the time in seconds since the two met or came home.
pub fn draw_hearts(pen: Pen, pose: Pose, joy: F64) {
  if joy >= heart_seconds { return }
  life = joy / heart_seconds
  center = project(pose.swimmer.place, pose.surface)
  pen.begin_path()
  for index in 0..5 {
    tip = center + heading(-pi / 2.0 + F64(index - 2) * 0.5) * (0.4 + life.sqrt() * 1.1)
    size = 0.2 * (life * pi).sin()
    pen.move_to(tip.x, tip.y)
    pen.bezier_curve_to(
      tip.x - size * 1.3,
      tip.y - size,
      tip.x - size * 0.4,
      tip.y - size * 1.6,
      tip.x,
      tip.y - size,
    )
    pen.bezier_curve_to(
      tip.x + size * 0.4,
      tip.y - size * 1.6,
      tip.x + size * 1.3,
      tip.y - size,
      tip.x,
      tip.y,
    )
  }

  brush.stroke(pen, "#fff", 0.04)
  brush.fill(pen, "#ff6f9f")
}
