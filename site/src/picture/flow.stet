// The moving water: the main channel, and the currents that carry logs.
import browser
import ../rules/drift
import ../rules/forest { Forest }
import ./brush { Pen }
import ./outline { Outline }
import ./space { bedrock, center_of, extent_of, point, project, scatter }
import ./water { Waters }

pub fn channel_of(land: Forest) -> Outline {
  outline.trace(land.grid, land.tiles.map(tile => tile.is_channel), 1)
}

// The channel lights up once it's where the dolphins have to go.
pub fn draw_channel(pen: Pen, shape: Outline, waters: Waters, is_goal: Bool, time: F64) {
  brush.trace_flat(pen, shape, waters.level())
  brush.fill(pen, "rgb(4 84 140 / 0.3)")
  if is_goal {
    brush.stroke(pen, "rgb(255 216 102 / {0.25 + 0.12 * (time * 3.0).sin()})", 0.16)
    brush.stroke(pen, "#ffe08a", 0.04)
  }

  land = waters.after.forest
  for tile, spot in land.tiles {
    if not spot.is_channel { continue }
    for index in 0..2 {
      life = (time * 0.35 + scatter(tile, index)).floor_mod(1.0)
      head =
        center_of(land.grid, tile) + point(life * 0.6 - 0.15, scatter(tile, index + 4) * 0.7 - 0.35)
      streak = [head - point(0.3, 0.0), head].map(place => project(place, waters.level()))
      brush.line(pen, streak, "rgb(225 250 255 / {1.8 * life * (1.0 - life)})", 0.025)
    }
  }

  draw_channel_name(pen, land, is_goal)
}

fn draw_channel_name(pen: Pen, land: Forest, is_goal: Bool) {
  extent = extent_of(land.grid)
  center = project(point(extent.x / 2.0, extent.y), bedrock / 2.0)
  pen.save()
  pen.transform(1, project(point(1.0, 0.0), 0.0).y, 0, 1, center.x, center.y)
  brush.label(
    pen,
    "M A I N   C H A N N E L",
    point(0.0, 0.0),
    0.21,
    if is_goal { "#ffe08a" } else { "#dcc39a" },
  )
  pen.restore()
}

// A current that's running slides along in white. One that isn't is left as a dark, still mark.
pub fn draw_currents(pen: Pen, waters: Waters, time: F64) {
  water = waters.nearest()
  for tile, spot in water.forest.tiles {
    direction = spot.current else continue
    ahead = space.one_tile(direction)
    across = point(ahead.y, ahead.x) * 0.17
    is_running = drift.can_drift_through(water, tile)
    slide = if is_running { (time * 0.7).floor_mod(1.0) } else { 0.5 }
    for index in 0..2 {
      along = (F64(index) + slide) / 2.0
      tip = center_of(water.forest.grid, tile) + ahead * (along * 0.7 - 0.2)
      chevron = [tip - ahead * 0.16 - across, tip, tip - ahead * 0.16 + across]
      color = if is_running {
        "rgb(255 255 255 / {6.0 * along * (1.0 - along)})"
      } else {
        "rgb(50 40 40 / 0.5)"
      }

      brush.line(pen, chevron.map(place => project(place, waters.top(tile))), color, 0.06)
    }
  }
}
