// Marks that help the player read the forest.
import browser
import ./brush { Pen }
import ./space { Point, center_of, corner_of, point, project, unproject }
import ./water { Waters }

pub data Guides {
  // For each tile, whether the mother can swim there.
  range: List<Bool> = [],
  pointed: Int? = none,
  route: List<Int> = [],
}

pub fn spot_of(waters: Waters, tile: Int) -> Point {
  project(center_of(waters.after.forest.grid, tile), waters.top(tile))
}

// Follows the line of sight down from above the highest ground, until it meets something.
pub fn tile_seen_at(waters: Waters, seen: Point) -> Int? {
  grid = waters.after.forest.grid
  for twentieths in reverse 0..=200 {
    height = F64(twentieths) / 20.0
    place = unproject(seen, height)
    tile = grid.tile_at(try place.x.floor().to_int(), try place.y.floor().to_int()) else continue
    if waters.top(tile) >= height { return tile }
  }

  none
}

// These lie on the water, below the dolphins and the trees.
pub fn draw_below(pen: Pen, guides: Guides, waters: Waters) {
  pen.begin_path()
  for tile, is_in_range in guides.range {
    if is_in_range and waters.after.forest.tiles[tile].current is none {
      brush.add_oval(pen, spot_of(waters, tile), 0.04, 0.032)
    }
  }

  brush.fill(pen, "rgb(255 255 255 / 0.55)")
  pen.begin_path()
  for tile in guides.route { brush.add_oval(pen, spot_of(waters, tile), 0.085, 0.066) }
  brush.fill(pen, "#ffd0dc")

  tile = guides.pointed else return
  trace_tile(pen, waters, tile)
  if guides.range[tile] { brush.fill(pen, "rgb(255 255 255 / 0.2)") }
  brush.stroke(pen, if guides.range[tile] { "#fff" } else { "rgb(20 30 30 / 0.45)" }, 0.035)
}

fn trace_tile(pen: Pen, waters: Waters, tile: Int) {
  corner = corner_of(waters.after.forest.grid, tile)
  pen.begin_path()
  brush.add_shape(
    pen,
    brush.flat_box(corner + point(0.08, 0.08), corner + point(0.92, 0.92), waters.top(tile)),
  )
}
