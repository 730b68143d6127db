// Turns a set of square tiles into the soft outline of a bank.
import ../rules/grid { Direction, Grid }
import ./space { Point, extent_of, point }

// Each loop runs clockwise round the land, so one round a hollow runs the other way.
pub type Outline = List<List<Point>>

type Corner = (Int, Int)

const points_per_corner = 5

// Outlines with different seeds wander differently, so that cliffs aren't sheer.
pub fn trace(grid: Grid, is_inside: [Bool], seed: Int) -> Outline {
  var edges = edges_of(grid, is_inside), loops = Outline()
  while edges.first() is some(first) {
    corners = take_loop(edit edges, copy first.0)
    loops.push(rounded(corners, extent_of(grid)).map(place => wander(place, extent_of(grid), seed)))
  }

  loops
}

fn edges_of(grid: Grid, is_inside: [Bool]) -> List<(Corner, Corner)> {
  var edges = List<(Corner, Corner)>()
  for tile in 0..grid.size {
    if not is_inside[tile] { continue }
    (x, y) = (grid.column(tile), grid.row(tile))
    corners = [(x, y), (x + 1, y), (x + 1, y + 1), (x, y + 1)]
    for side, direction in Direction.all {
      if grid.step(tile, direction) is some(beside) and is_inside[beside] { continue }
      edges.push((corners[side], corners[(side + 1) % 4]))
    }
  }

  edges
}

fn take_loop(edit edges: List<(Corner, Corner)>, start: Corner) -> List<Point> {
  var corners = List<Point>(), here = start
  while edges.find_where(edge => edge.0 == here) is some(at) {
    corners.push(point(F64(here.0), F64(here.1)))
    here = edges.remove(at).1
  }

  corners
}

// The forest's own edge stays sharp, as if it had been cut out with a spade.
fn rounded(corners: [Point], extent: Point) -> List<Point> {
  var points = List<Point>()
  for at, corner in corners {
    entry = corner.toward(corners[(at + corners.size - 1) % corners.size], 0.5)
    exit = corner.toward(corners[(at + 1) % corners.size], 0.5)
    if margin(corner, extent) == 0.0 {
      points.extend([entry, corner])
      continue
    }

    for step in 0..points_per_corner {
      part = F64(step) / F64(points_per_corner)
      points.push(entry.toward(corner, part).toward(corner.toward(exit, part), part))
    }
  }

  points
}

fn wander(place: Point, extent: Point, seed: Int) -> Point {
  phase = F64(seed) * 1.3
  sway =
    point((place.y * 3.1 + place.x * 1.3 + phase).sin(), (place.x * 3.4 - place.y + phase).sin())
  place + sway * (0.045 * min(margin(place, extent), 1.0))
}

fn margin(place: Point, extent: Point) -> F64 {
  min(min(place.x, extent.x - place.x), min(place.y, extent.y - place.y))
}
