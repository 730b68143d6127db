// How a dolphin's body follows the tile that the rules have put her on.
import math { pi, tau }
import ./space { Point, blend }

pub data Swimmer {
  place: Point,
  angle: F64,
  // How sharply the body is curved into a turn.
  bend: F64 = 0.0,
  // How far the tail is through its beats, in radians.
  beat: F64 = 0.0,
  speed: F64 = 0.0,
}

// At the start, she faces east and the calf faces west.
pub const first_mother_angle = -0.15
pub const first_calf_angle = 2.8

// The part of a gap that closes in `seconds`, for something that eases toward its goal.
pub fn easing(rate: F64, seconds: F64) -> F64 { 1.0 - (-rate * seconds).exp() }

pub fn Swimmer.chase(edit self, goal: Point, eagerness: F64, seconds: F64) {
  gap = goal - @place
  moved = gap * easing(eagerness, seconds)
  turn = if gap.length() > 0.12 { turn_between(@angle, gap.angle()) } else { 0.0 }
  @place += moved
  @angle += turn * easing(13.0, seconds)
  @bend = blend(@bend, turn.clamp(-1.0, 1.0), easing(14.0, seconds))
  @speed = blend(@speed, gap.length() * eagerness, easing(8.0, seconds))
  @beat += 2.4 * seconds + 2.2 * moved.length()
}

pub fn Swimmer.line_up_with(edit self, angle: F64, seconds: F64) {
  @angle += turn_between(@angle, angle) * easing(6.0, seconds)
}

// The shorter way round from one angle to another.
fn turn_between(from: F64, to: F64) -> F64 { (to - from + pi).floor_mod(tau) - pi }
