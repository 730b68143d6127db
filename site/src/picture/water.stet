// The water, drawn as a clear sheet for each level, so that it's darker where it's deeper.
import browser
import ../rules/flood { Flood }
import ../rules/forest { Forest, lowest_level }
import ../rules/grid { Direction, Grid }
import ./brush { Pen }
import ./land { Terrace }
import ./space { Point, blend, center_of, corner_of, extent_of, point, project, scatter }

// Water is drawn a little below its true height, so that a bank which it has just reached shows a
// lip.
const freeboard = 0.35

// A sheet reaches this far under the banks, to fill in behind their rounded corners.
const overlap = 0.32

// With heights drawn at this fraction of their usual size, no ground hides the middle of any tile.
pub const low_relief = 0.34

// Ground that stands two levels above the water just north of it would hide that water, so a forest
// in which that can happen is drawn low.
pub fn relief_of(land: Frozen<Forest>) -> F64 {
  var drained = Flood(land, [])
  while drained.level < land.highest_level { drained = drained.raised() }
  while drained.level > lowest_level { drained = drained.lowered() }
  for tile, spot in land.tiles {
    nearer = land.grid.step(tile, :south) else continue
    lowest_water = max(drained.surfaces[tile], spot.ground + 1)
    if land.tiles[nearer].ground >= lowest_water + 2 { return low_relief }
  }

  1.0
}

// The water while it moves from one level to another. At rest, both floods are the same. The
// heights that its methods give are as they're drawn, which is their true size times `relief`.
pub data Waters { before: Flood, after: Flood, progress: F64, relief: F64 }

pub fn Waters.still(take water: Flood, relief: F64 = 1.0) -> Waters {
  Waters { before: water, after: water, progress: 1.0, relief }
}

pub fn Waters.drawn(self, height: Int) -> F64 { F64(height) * @relief }

// The height at which the top of a tile is seen, whether that's water or ground.
pub fn top_of(water: Flood, tile: Int) -> F64 {
  F64(water.surfaces[tile]) - (if water.is_wet(tile) { freeboard } else { 0.0 })
}

pub fn Waters.top(self, tile: Int) -> F64 {
  blend(top_of(@before, tile), top_of(@after, tile), @progress) * @relief
}

pub fn Waters.level(self) -> F64 {
  (blend(F64(@before.level), F64(@after.level), @progress) - freeboard) * @relief
}

// Whichever flood the picture looks more like.
pub fn Waters.nearest(self) -> read Flood {
  if @progress < 0.5 { @before } else { @after }
}

type Wetness = dry | river | pool

fn wetness(water: Flood, tile: Int, level: Int) -> Wetness {
  if water.surfaces[tile] < level or water.forest.tiles[tile].ground >= level { return :dry }
  if water.is_river[tile] { :river } else { :pool }
}

// The tiles at one level whose water is doing the same thing.
pub data Sheet { tiles: List<Int>, height: F64, opacity: F64, stillness: F64 }

pub fn Waters.sheets(self, level: Int) -> List<Sheet> {
  var groups = Map<(Wetness, Wetness), List<Int>>()
  for tile in 0..@after.surfaces.size {
    key = (wetness(@before, tile, level), wetness(@after, tile, level))
    if key != (:dry, :dry) { groups.get_or_insert(key, []).push(tile) }
  }

  groups.map((key, tiles) => {
    (was, will_be) = key
    fullness = blend(one_if(was != :dry), one_if(will_be != :dry), @progress)
    stillness = if was == :dry or will_be == :dry {
      one_if(was == :pool or will_be == :pool)
    } else {
      blend(one_if(was == :pool), one_if(will_be == :pool), @progress)
    }

    height = (F64(level - 1) - freeboard + fullness) * @relief
    Sheet { tiles, height, opacity: min(fullness * 1.4, 1.0), stillness }
  })
}

fn one_if(condition: Bool) -> F64 {
  if condition { 1.0 } else { 0.0 }
}

// The river is green-blue, and a pool that's cut off from it turns violet-blue.
fn tint(stillness: F64, opacity: F64) -> Text {
  red = blend(18.0, 74.0, stillness)
  "rgb({red} {blend(164.0, 128.0, stillness)} {blend(190.0, 226.0, stillness)} / {opacity})"
}

// `shore` is the terrace whose walls the sheet laps against.
pub fn draw_sheet(pen: Pen, grid: Grid, sheet: Sheet, shore: Terrace) {
  extent = extent_of(grid)
  pen.save()
  pen.begin_path()
  for tile in sheet.tiles {
    corner = corner_of(grid, tile)
    from = point(max(corner.x - overlap, 0.0), max(corner.y - overlap, 0.0))
    to = point(min(corner.x + 1.0 + overlap, extent.x), min(corner.y + 1.0 + overlap, extent.y))
    brush.add_shape(pen, brush.flat_box(from, to, sheet.height))
  }

  brush.fill(pen, tint(sheet.stillness, 0.66 * sheet.opacity))
  pen.clip()
  brush.trace_flat(pen, shore.shape, sheet.height)
  brush.stroke(pen, "rgb(225 255 250 / {0.16 * sheet.opacity})", 0.26)
  brush.stroke(pen, "rgb(240 255 250 / {0.55 * sheet.opacity})", 0.07)
  pen.restore()
}

// Light glints on the river, and lies still on the pools.
pub fn draw_glints(pen: Pen, waters: Waters, time: F64) {
  water = waters.nearest()
  for tile, is_river in water.is_river {
    if not is_river { continue }
    beat = time * 0.22 + scatter(tile, 0)
    life = beat.floor_mod(1.0)
    turn = beat.to_int_clamped(0, 1_000_000)
    offset = point(scatter(tile, turn + 1) - 0.5, scatter(tile, turn + 2) - 0.5) * 0.4
    spot = project(center_of(water.forest.grid, tile) + offset, waters.top(tile))
    reach = point(0.05 + 0.1 * life, 0.0)
    color = "rgb(235 255 255 / {1.7 * life * (1.0 - life)})"
    brush.curve(pen, spot - reach, spot + point(0.0, 0.04), spot + reach, color, 0.022)
  }
}

// Where the water meets the forest's near edges, it's seen from the side, as in a fish tank.
pub fn draw_cut_faces(pen: Pen, waters: Waters) {
  land = waters.after.forest
  for (direction, from, color) in [
    (Direction.south, point(0.0, 1.0), "rgb(10 112 140 / 0.8)"),
    (Direction.east, point(1.0, 0.0), "rgb(8 84 116 / 0.85)"),
  ] {
    var waterline = List<List<Point>>()
    pen.begin_path()
    for tile, place in land.tiles {
      (ground, top) = (waters.drawn(place.ground), waters.top(tile))
      if land.grid.step(tile, direction) is not none or top <= ground { continue }
      (a, b) = (corner_of(land.grid, tile) + from, corner_of(land.grid, tile) + point(1.0, 1.0))
      brush.add_shape(pen, [
        project(a, top),
        project(b, top),
        project(b, ground),
        project(a, ground),
      ])
      waterline.push([project(a, top), project(b, top)])
    }

    brush.fill(pen, color)
    pen.begin_path()
    for stretch in waterline { brush.add_line(pen, stretch) }
    brush.stroke(pen, "rgb(215 255 250 / 0.8)", 0.025)
  }
}
