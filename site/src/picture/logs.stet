// A fallen log, afloat or aground.
import browser
import math { pi }
import ../rules/flood { Flood }
import ../rules/grid { Direction }
import ./brush { Pen }
import ./space { Point, blend, center_of, heading, point, project, scatter }
import ./water { Waters, top_of }

// `depth` is how much water is over it, when a branch is holding it down.
pub data Log {
  place: Point,
  height: F64,
  angle: F64,
  is_afloat: Bool,
  depth: F64,
  current: Direction?,
}

pub fn Log.on(waters: Waters, tile: Int, angle: F64) -> Log {
  (before, after) = (level_of(waters.before, tile), level_of(waters.after, tile))
  height = blend(before, after, waters.progress) * waters.relief
  Log {
    place: center_of(waters.after.forest.grid, tile),
    height,
    angle,
    is_afloat: waters.nearest().is_wet(tile),
    depth: (waters.top(tile) - height) / waters.relief,
    current: waters.after.forest.tiles[tile].current,
  }
}

// A floating log is drawn on the water as that's drawn, which is a little below its true height.
fn level_of(flood: Flood, tile: Int) -> F64 {
  min(F64(flood.forest.tiles[tile].log_height(flood.surfaces[tile])), top_of(flood, tile))
}

// A dam lies square across the water that it holds back. Any other log lies at a slant.
pub fn resting_angle(water: Flood, tile: Int) -> F64 {
  var push = Point {}
  for direction in Direction.all {
    if water.forest.grid.step(tile, direction) is some(beside) and water.is_pool(beside) {
      push += space.one_tile(direction)
    }
  }

  if water.is_wet(tile) or push.length() == 0.0 { return scatter(tile, 70) * 0.7 - 0.35 }
  (push.angle() + pi * 0.95).floor_mod(pi) - pi * 0.45
}

const radius = 0.17

pub fn draw(pen: Pen, log: Log, time: F64) {
  bob = if log.is_afloat { (time * 1.7 + log.place.x).sin() * 0.015 + 0.07 } else { 0.0 }
  reach = heading(log.angle) * 0.38
  lift = point(0.0, bob - radius * 0.75)
  (a, b) = (project(log.place - reach, log.height), project(log.place + reach, log.height))
  (far, near) = if a.y < b.y { (a, b) } else { (b, a) }

  if log.is_afloat and log.depth <= 0.0 {
    brush.line(pen, [far, near], "rgb(240 255 250 / 0.45)", radius * 2.7)
  } else {
    brush.line(
      pen,
      [far + point(0.03, 0.02), near + point(0.03, 0.02)],
      "rgb(20 30 20 / 0.3)",
      radius * 2.2,
    )
  }

  draw_timber(pen, far + lift, near + lift)
  if log.depth > 0.0 {
    drowned = "rgb(18 164 190 / {min(log.depth * 0.5, 0.5)})"
    brush.line(pen, [far + lift, near + lift], drowned, radius * 2.0 + 0.05)
  }

  if log.current is some(direction) { draw_blaze(pen, far.toward(near, 0.45) + lift, direction) }
}

// A log covers its tile's arrow, so it wears a copy.
fn draw_blaze(pen: Pen, center: Point, direction: Direction) {
  ahead = space.one_tile(direction) * 0.05
  across = point(ahead.y, ahead.x) * 2.0
  brush.line(
    pen,
    [center - ahead - across, center + ahead, center - ahead + across],
    "#fff6dc",
    0.05,
  )
}

fn draw_timber(pen: Pen, far: Point, near: Point) {
  knot = far.toward(near, 0.35)
  brush.line(pen, [knot, knot + point(-0.09, -0.24)], "#4a2616", 0.09)
  brush.line(pen, [far, near], "#4a2616", radius * 2.0 + 0.04)
  brush.line(pen, [far, near], "#8f4c26", radius * 2.0)
  light = point(-0.02, -0.045)
  brush.line(pen, [far + light, near + light], "#c0733a", radius * 1.2)

  across = heading((near - far).angle() + pi / 2.0)
  for (from, to, side) in [(0.0, 0.45, -0.07), (0.3, 0.8, 0.01), (0.05, 0.6, 0.09)] {
    grain = [far.toward(near, from) + across * side, far.toward(near, to) + across * side]
    brush.line(pen, grain, "#6b3519", 0.02)
  }

  cut = near + heading((near - far).angle()) * 0.05
  for (size, color) in [
    (0.95, "#f3cf94"), (0.62, "#d9a868"), (0.45, "#f3cf94"), (0.16, "#b9834a"),
  ] {
    pen.begin_path()
    brush.add_oval(pen, cut, radius * size * 0.7, radius * size, tilt: (near - far).angle())
    brush.fill(pen, color)
  }
}
