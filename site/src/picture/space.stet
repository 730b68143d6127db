// Places in the forest, and where they appear in the picture.
import ../rules/grid { Direction, Grid }

// On the ground, x runs east and y runs south, and a tile is one unit wide. In the picture, x runs
// right and y runs down, and a tile is about one unit wide too.
pub data Point { x: F64 = 0.0, y: F64 = 0.0 }
pub Point is vector

pub fn point(x: F64, y: F64) -> Point { Point { x, y } }
pub fn heading(angle: F64) -> Point { point(angle.cos(), angle.sin()) }
pub fn one_tile(way: Direction) -> Point { point(F64(way.east_by), F64(way.south_by)) }
pub fn Point.length(self) -> F64 { @x.hypot(@y) }
pub fn Point.angle(self) -> F64 { @y.atan2(@x) }
pub fn Point.toward(self, goal: Point, part: F64) -> Point { self + (goal - self) * part }

pub fn blend(from: F64, to: F64, part: F64) -> F64 { from + (to - from) * part }

// The forest is seen from high above its south-east corner, and turned so little that the arrow
// keys still point the way they move.
const east = Point { x: 1.0, y: 0.07 }
const south = Point { x: -0.14, y: 0.78 }
pub const level_height = 0.23

// How far the slab of earth goes down below the river's bed, in levels.
pub const bedrock = -1.6

pub fn project(place: Point, height: F64) -> Point {
  east * place.x + south * place.y - point(0.0, height * level_height)
}

// The place that appears at `seen`, if it's at this height.
pub fn unproject(seen: Point, height: F64) -> Point {
  y = seen.y + height * level_height
  area = east.x * south.y - east.y * south.x
  point(seen.x * south.y - y * south.x, y * east.x - seen.x * east.y) / area
}

pub fn corner_of(grid: Grid, tile: Int) -> Point {
  point(F64(grid.column(tile)), F64(grid.row(tile)))
}

pub fn center_of(grid: Grid, tile: Int) -> Point { corner_of(grid, tile) + point(0.5, 0.5) }

pub fn tile_under(grid: Grid, place: Point) -> Int? {
  grid.tile_at(try place.x.floor().to_int(), try place.y.floor().to_int())
}

pub fn extent_of(grid: Grid) -> Point { point(F64(grid.width), F64(grid.rows())) }

// Maps the picture onto a canvas.
pub data Camera { origin: Point, scale: F64 }

// The closest view that has room for the whole forest and its treetops.
pub fn Camera.fitting(grid: Grid, canvas: Point) -> Camera {
  extent = extent_of(grid)
  top_left = point(project(point(0.0, extent.y), 0.0).x - 0.2, -2.9)
  bottom_right = point(extent.x + 0.45, project(extent, bedrock).y + 0.15)
  size = bottom_right - top_left
  scale = max(min(canvas.x / size.x, canvas.y / size.y), 1.0)
  Camera { origin: (canvas - size * scale) / 2.0 - top_left * scale, scale }
}

pub fn Camera.to_canvas(self, seen: Point) -> Point { @origin + seen * @scale }
pub fn Camera.from_canvas(self, pixel: Point) -> Point { (pixel - @origin) / @scale }

// Where in the picture a pointer is, on an element that the whole forest is fitted into.
pub fn seen_at(grid: Grid, event: PointerEvent) -> Point {
  Camera.fitting(grid, point(event.width, event.height)).from_canvas(point(event.x, event.y))
}

// A number from 0 to 1 that looks random, and is always the same for the same arguments. It keeps
// each leaf and pebble in its place from one frame to the next.
pub fn scatter(seed: Int, index: Int) -> F64 {
  ((F64(seed) * 12.9898 + F64(index) * 78.233 + 0.5).sin() * 43758.5453).floor_mod(1.0)
}
