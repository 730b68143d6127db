// The ground, drawn as a stack of terraces with one for each height.
import browser
import ../rules/forest { Forest }
import ./brush { Pen }
import ./outline { Outline }
import ./space { Point, bedrock, corner_of, extent_of, point, project, scatter }

pub table Soil | top: Literal | edge: Literal | wall: Literal | speck: Literal {
  bed          | "#9c8455"    | "#b49a66"     | "#4a3427"     | "#7f6a44"
  sand         | "#ecd596"    | "#fbeab8"     | "#b98a52"     | "#cfb273"
  meadow       | "#b4cb5e"    | "#d5e488"     | "#96683d"     | "#86a842"
  fern         | "#62a650"    | "#8fc96c"     | "#7a5234"     | "#3f8640"
  thicket      | "#347d4c"    | "#58a360"     | "#61412d"     | "#20603d"
}

pub fn soil_at(height: Int) -> Soil { Soil.all[min(height, Soil.all.size - 1)] }

// `top` is the height at which it's drawn.
pub data Terrace { height: Int, top: F64, shape: Outline, bare_tiles: List<Int> }

pub fn terraces_of(land: Forest, relief: F64) -> List<Terrace> {
  highest = land.tiles.map(tile => Int(tile.ground)).max() else 0
  List.filled_by(max(highest, land.highest_level) + 1, height => Terrace {
    height,
    top: F64(height) * relief,
    shape: outline.trace(land.grid, land.tiles.map(tile => tile.ground >= height), height),
    bare_tiles: List
      .filled_by(land.grid.size, tile => tile)
      .filter(tile => land.tiles[tile].ground == height),
  })
}

// The shade at the foot of a terrace's walls.
pub fn draw_foot(pen: Pen, land: Forest, terrace: Terrace, floor: F64) {
  pen.save()
  pen.begin_path()
  brush.add_shape(pen, brush.flat_box(Point {}, extent_of(land.grid), floor))
  pen.clip()
  brush.trace_flat(pen, terrace.shape, floor)
  brush.stroke(pen, "rgb(30 40 20 / 0.09)", 0.3)
  brush.stroke(pen, "rgb(30 40 20 / 0.12)", 0.12)
  pen.restore()
}

// Draws the walls from the height `from` up to the terrace's top. Only those that run leftward face
// the viewer.
pub fn draw_walls(pen: Pen, terrace: Terrace, from: F64) {
  top = terrace.top
  for is_shaded in [false, true] {
    pen.begin_path()
    for ring in terrace.shape {
      for at, start in ring {
        end = ring[(at + 1) % ring.size]
        (a, b) = (project(start, top), project(end, top))
        if b.x < a.x and (not is_shaded or end.y - start.y > start.x - end.x) {
          brush.add_shape(pen, [a, b, project(end, from), project(start, from)])
        }
      }
    }

    brush.fill(pen, if is_shaded { "rgb(20 15 30 / 0.22)" } else { soil_at(terrace.height).wall })
  }
}

pub fn draw_top(pen: Pen, land: Forest, terrace: Terrace) {
  soil = soil_at(terrace.height)
  brush.trace_flat(pen, terrace.shape, terrace.top)
  brush.fill(pen, soil.top)
  brush.stroke(pen, soil.edge, 0.03)

  pen.begin_path()
  for tile in terrace.bare_tiles {
    for index in 0..3 {
      offset = point(scatter(tile, index), scatter(tile, index + 7)) * 0.64 + point(0.18, 0.2)
      spot = project(corner_of(land.grid, tile) + offset, terrace.top)
      add_speck(pen, soil, spot, 0.6 + scatter(tile, index + 3) * 0.6)
    }
  }

  brush.fill(pen, soil.speck)
}

// The low ground has pebbles, and the rest has grass.
fn add_speck(pen: Pen, soil: Soil, spot: Point, size: F64) {
  if soil is :bed | :sand {
    brush.add_oval(pen, spot, 0.035 * size, 0.022 * size)
    return
  }

  for lean in [-0.06, 0.0, 0.06] {
    brush.add_leaf(pen, spot, spot + point(lean, lean.abs() * 0.5 - 0.12) * size, 0.2)
  }
}

// The slab of earth that everything else stands on.
pub fn draw_base(pen: Pen, land: Forest, bed: Terrace) {
  for spread in [0.5, 0.32, 0.16] {
    pen.begin_path()
    margin = point(spread, spread)
    brush.add_shape(
      pen,
      brush.flat_box(margin * -0.4, extent_of(land.grid) + margin * 0.5, bedrock),
    )
    brush.fill(pen, "rgb(2 20 22 / 0.16)")
  }

  draw_walls(pen, bed, bedrock)
  pen.begin_path()
  for index in 0..land.grid.width * 4 {
    place = point(0.15 + scatter(index, 1) * (F64(land.grid.width) - 0.3), F64(land.grid.rows()))
    size = 0.025 + scatter(index, 3) * 0.04
    brush.add_oval(pen, project(place, bedrock * (0.2 + scatter(index, 2) * 0.6)), size * 1.6, size)
  }

  brush.fill(pen, "#60463a")
  draw_top(pen, land, bed)
}
