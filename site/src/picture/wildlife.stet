// The small lives of the forest, which play no part in the game.
import browser
import ./brush { Pen }
import ./space { Point, extent_of, point, project, scatter }
import ./water { Waters }

// Fish are seen through the cut face of the main channel, if that runs all along the near edge. In
// low relief it has no room for them.
pub fn draw_fish(pen: Pen, waters: Waters, time: F64) {
  land = waters.after.forest
  if waters.relief < 1.0 { return }
  if not land.tiles[land.grid.size - land.grid.width..].all(tile => tile.is_channel) { return }
  extent = extent_of(land.grid)
  for index in 0..7 {
    journey = (time * (0.012 + 0.012 * scatter(index, 1)) + scatter(index, 2)).floor_mod(1.0)
    place = point(0.3 + journey * (extent.x - 0.6), extent.y)
    head = project(place, waters.level() * (0.3 + 0.4 * scatter(index, 3)))
    tail = head - point(0.17, 0.012)
    flick = (time * 7.0 + F64(index)).sin() * 0.015
    pen.begin_path()
    brush.add_leaf(pen, head, tail, 0.42)
    brush.add_shape(pen, [
      tail,
      tail + point(flick - 0.06, -0.04),
      tail + point(flick - 0.06, 0.04),
    ])
    brush.fill(pen, "rgb(255 214 130 / {min(12.0 * journey * (1.0 - journey), 0.75)})")
  }
}

// Morphos keep to the treetops, where they can't be taken for part of the puzzle.
pub fn draw_butterflies(pen: Pen, extent: Point, time: F64) {
  for index in 0..3 {
    body = project(
      wander(index, point(extent.x, 1.2), time * 0.16),
      6.5 + (time * 2.3 + F64(index)).sin() * 0.3,
    )
    span = 0.04 + 0.1 * (time * 9.0 + F64(index)).sin().abs()
    pen.begin_path()
    for side in [-span, span] {
      brush.add_leaf(pen, body, body + point(side, -0.11), 0.6)
      brush.add_leaf(pen, body, body + point(side * 0.8, 0.05), 0.6)
    }

    brush.stroke(pen, "#10204a", 0.025)
    brush.fill(pen, "#46b4ff")
  }
}

pub fn draw_fireflies(pen: Pen, extent: Point, time: F64) {
  for index in 0..16 {
    spot = project(wander(index, point(extent.x, extent.y * 0.4), time * 0.05), 6.5)
    glow = max((time * 1.1 + F64(index) * 2.4).sin(), 0.0)
    brush.oval(pen, spot, 0.1, 0.1, "rgb(230 255 130 / {0.2 * glow})")
    brush.oval(pen, spot, 0.028, 0.028, "rgb(250 255 190 / {glow})")
  }
}

fn wander(seed: Int, extent: Point, time: F64) -> Point {
  across = (time * (0.6 + scatter(seed, 4)) + scatter(seed, 5) * 9.0).sin()
  down = (time * (1.3 + scatter(seed, 6)) + scatter(seed, 7) * 9.0).sin()
  point(extent.x * (0.5 + 0.47 * across), extent.y * (0.5 + 0.5 * down))
}
