// Marks that help the player read the forest.
import browser
import ./brush { Pen }
import ./space { Point, center_of, corner_of, point, project, tile_under, unproject }
import ./water { Waters }

pub data Guides {
  // For each tile, whether the mother can swim there.
  range: List<Bool> = [],
  pointed: Int? = none,
  // The tile that's being edited.
  cursor: Int? = none,
  route: List<Int> = [],
  shows_heights: Bool = false,
  // Where a hint says to swim.
  target: Int? = none,
  trails: List<List<Int>> = [],
  // The tiles of any dolphins that a change would strand, or the one that's at fault in the maker.
  warnings: List<Int> = [],
}

// The tiles that leaves mustn't hide.
pub fn Guides.tiles_to_see(self) -> List<Int> {
  [@pointed, @cursor, @target].filter_map(tile => tile)
}

pub fn spot_of(waters: Waters, tile: Int) -> Point {
  project(center_of(waters.after.forest.grid, tile), waters.top(tile))
}

// Follows the line of sight down from above the highest ground, until it meets something.
pub fn tile_seen_at(waters: Waters, seen: Point) -> Int? {
  grid = waters.after.forest.grid
  for twentieths in reverse 0..=200 {
    height = F64(twentieths) / 20.0
    tile = tile_under(grid, unproject(seen, height)) else continue
    if waters.top(tile) >= height { return tile }
  }

  none
}

// These lie on the water, below the dolphins and the trees.
pub fn draw_below(pen: Pen, guides: Guides, waters: Waters) {
  if guides.cursor is not none { draw_tiles(pen, waters) }
  pen.begin_path()
  for tile, is_in_range in guides.range {
    if is_in_range and waters.after.forest.tiles[tile].current is none {
      brush.add_oval(pen, spot_of(waters, tile), 0.04, 0.032)
    }
  }

  brush.fill(pen, "rgb(255 255 255 / 0.55)")
  pen.begin_path()
  for tile in guides.route { brush.add_oval(pen, spot_of(waters, tile), 0.085, 0.066) }
  brush.fill(pen, "#ffd0dc")

  tile = guides.pointed else return
  trace_tile(pen, waters, tile)
  if guides.range[tile] { brush.fill(pen, "rgb(255 255 255 / 0.2)") }
  brush.stroke(pen, if guides.range[tile] { "#fff" } else { "rgb(20 30 30 / 0.45)" }, 0.035)
}

// Level ground gives no sign of where one tile ends, and whoever paints it needs one.
fn draw_tiles(pen: Pen, waters: Waters) {
  pen.begin_path()
  for tile in 0..waters.after.surfaces.size { add_tile(pen, waters, tile) }
  brush.stroke(pen, "rgb(20 30 30 / 0.14)", 0.02)
}

fn trace_tile(pen: Pen, waters: Waters, tile: Int) {
  pen.begin_path()
  add_tile(pen, waters, tile)
}

fn add_tile(pen: Pen, waters: Waters, tile: Int) {
  corner = corner_of(waters.after.forest.grid, tile)
  brush.add_shape(
    pen,
    brush.flat_box(corner + point(0.08, 0.08), corner + point(0.92, 0.92), waters.top(tile)),
  )
}

// These float over everything, so that no tree can hide them.
pub fn draw_above(pen: Pen, guides: Guides, waters: Waters, time: F64) {
  if guides.shows_heights { draw_heights(pen, waters) }
  for trail in guides.trails {
    draw_trail(pen, trail.map(tile => spot_of(waters, tile)), time)
  }

  if guides.cursor is some(tile) { draw_cursor(pen, waters, tile) }
  if guides.target is some(tile) { draw_target(pen, spot_of(waters, tile), time) }
  for tile in guides.warnings { draw_warning(pen, spot_of(waters, tile)) }
}

// Each number sits toward a corner of its tile, clear of whatever is in the middle.
fn draw_heights(pen: Pen, waters: Waters) {
  land = waters.after.forest
  for tile, spot in land.tiles {
    if spot.ground >= land.highest_level { continue }
    corner = spot_of(waters, tile) + point(-0.24, -0.2)
    color = if waters.after.is_wet(tile) { "#fff" } else { "#33301c" }
    brush.label(pen, "{spot.ground}", corner, 0.22, color)
  }
}

fn draw_trail(pen: Pen, spots: [Point], time: F64) {
  pen.save()
  pen.set_line_dash([0.1, 0.13])
  pen.line_dash_offset = -time * 0.5
  brush.line(pen, spots, "#4a2616", 0.1)
  brush.stroke(pen, "#ffb85c", 0.06)
  pen.restore()

  end = spots[spots.size - 1]
  ghost = [end - point(0.28, 0.02), end + point(0.28, 0.02)]
  brush.line(pen, ghost, "rgb(74 38 22 / 0.5)", 0.36)
  brush.stroke(pen, "rgb(255 184 92 / 0.8)", 0.29)
}

fn draw_cursor(pen: Pen, waters: Waters, tile: Int) {
  trace_tile(pen, waters, tile)
  brush.stroke(pen, "#5a3c00", 0.1)
  brush.stroke(pen, "#ffd866", 0.06)
}

fn draw_target(pen: Pen, spot: Point, time: F64) {
  pen.begin_path()
  brush.add_oval(pen, spot, 0.38, 0.29)
  brush.stroke(pen, "#5a3c00", 0.11)
  brush.stroke(pen, "#ffd866", 0.07)

  tip = spot - point(0.0, 0.36 + 0.06 * (time * 4.0).sin())
  pen.begin_path()
  brush.add_shape(pen, [tip, tip + point(-0.15, -0.24), tip + point(0.15, -0.24)])
  brush.stroke(pen, "#5a3c00", 0.05)
  brush.fill(pen, "#ffd866")
}

fn draw_warning(pen: Pen, spot: Point) {
  pen.begin_path()
  brush.add_oval(pen, spot - point(0.0, 0.04), 0.6, 0.42)
  brush.stroke(pen, "#ff5a3c", 0.06)
  badge = spot - point(0.0, 0.52)
  brush.oval(pen, badge, 0.19, 0.19, "#e0402a")
  brush.stroke(pen, "#fff6dc", 0.035)
  brush.label(pen, "!", badge, 0.28, "#fff6dc")
}
