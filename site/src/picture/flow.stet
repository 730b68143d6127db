// The currents that carry logs.
import browser
import ../rules/drift
import ./brush { Pen }
import ./space { center_of, point, project }
import ./water { Waters }

// A current that's running slides along in white. One that isn't is left as a dark, still mark.
pub fn draw_currents(pen: Pen, waters: Waters, time: F64) {
  water = waters.nearest()
  for tile, spot in water.forest.tiles {
    direction = spot.current else continue
    ahead = space.one_tile(direction)
    across = point(ahead.y, ahead.x) * 0.17
    is_running = drift.can_drift_through(water, tile)
    slide = if is_running { (time * 0.7).floor_mod(1.0) } else { 0.5 }
    for index in 0..2 {
      along = (F64(index) + slide) / 2.0
      tip = center_of(water.forest.grid, tile) + ahead * (along * 0.7 - 0.2)
      chevron = [tip - ahead * 0.16 - across, tip, tip - ahead * 0.16 + across]
      color = if is_running {
        "rgb(255 255 255 / {6.0 * along * (1.0 - along)})"
      } else {
        "rgb(50 40 40 / 0.5)"
      }

      brush.line(pen, chevron.map(place => project(place, waters.top(tile))), color, 0.06)
    }
  }
}
