// The water in a forest, and how it rises and falls.
import ./forest { Forest, lowest_level }
import ./spread { Passage, is_reached }

part proofs/flood

pub type Flood {
  pub readonly forest: Frozen<Forest>,
  pub readonly level: Int,
  // For each tile, the height of its water, or of its ground if it's dry.
  pub readonly surfaces: List<Int>,
  pub readonly is_river: List<Bool>,
  pub readonly logs: List<Int>,
}
  claim lowest_level <= @level <= @forest.highest_level
  claim @surfaces.size == @forest.grid.size and @is_river.size == @forest.grid.size
  claim are_on_separate_tiles(@forest, @logs)
  // The river is all that's connected to the main channel at its present height, and it's level.
  claim every tile in 0..@surfaces.size { @is_river[tile] == is_connected(@forest, @level, tile) }
  claim every tile, surface in @surfaces {
    if @is_river[tile] { surface == @level and surface > @forest.tiles[tile].ground }
  }
  // Any other tile is dry, or is in a pool that's full up to a way out.
  claim every tile, surface in @surfaces {
    surface == @forest.tiles[tile].ground
      or (surface > @forest.tiles[tile].ground
        and surface >= @level
        and has_outlet(@forest, @logs, surface, tile))
  }
  claim is_held_in(@forest, @logs, @surfaces)

// Whether a chain of tiles whose ground is below `level` joins this one to the main channel.
pub spec fn is_connected(forest: Forest, level: Int, tile: Int) -> Bool {
  is_reached(forest.grid, ways_in(forest, level), tile)
}

// Whether water could run from here to the main channel over nothing that's above `height`.
pub spec fn has_outlet(forest: Forest, logs: [Int], height: Int, tile: Int) -> Bool {
  is_reached(forest.grid, ways_out(forest, logs, height), tile)
}

// Water has ground, a log or more water on every side of it, to its own height.
pub spec fn is_held_in(forest: Forest, logs: [Int], surfaces: [Int]) -> Bool {
  every tile in 0..forest.grid.size {
    every beside in 0..forest.grid.size {
      if surfaces[tile] > forest.tiles[tile].ground and forest.grid.are_neighbors(tile, beside) {
        surfaces[tile] <= max(surfaces[beside], crest(forest, logs, beside))
      }
    }
  }
}

pub fn are_on_separate_tiles(forest: Forest, logs: [Int]) -> Bool {
  claim result == (every at, log in logs {
    forest.grid.has(log) and every earlier in 0..at { logs[earlier] != log }
  })

  for at, log in logs {
    if not forest.grid.has(log) or logs[..at].has(log) { return false }
  }

  true
}

// The height to which a tile holds water back. A log that comes down on it adds one level.
pub fn crest(forest: Forest, logs: [Int], tile: Int) -> Int {
  forest.tiles[tile].ground + (if logs.has(tile) { 1 } else { 0 })
}

// A log never keeps the river out, since it floats off as soon as the river covers its tile.
fn ways_in(forest: Forest, level: Int) -> List<Passage> {
  forest.tiles.map(tile => if tile.is_channel {
    :source
  } else if tile.ground < level {
    :open
  } else {
    :closed
  })
}

// The lowest level at which the river covers a tile. This is none if it can't get there at all.
pub fn lowest_level_over(forest: Forest, tile: Int) -> Int? {
  require forest.grid.has(tile)
  claim (result is not none) == is_connected(forest, forest.highest_level, tile)
  claim if result is some(level) {
    lowest_level <= level <= forest.highest_level
      and is_connected(forest, level, tile)
      and every lower in lowest_level..level { not is_connected(forest, lower, tile) }
  }

  for level in lowest_level..=forest.highest_level {
    if spread.reached(forest.grid, ways_in(forest, level))[tile] {
      proof spread.reaches_more(
        forest.grid,
        ways_in(forest, level),
        ways_in(forest, forest.highest_level),
      )
      return level
    }
  }

  none
}

// A dam's own tile drains, and the tiles behind it don't.
fn ways_out(forest: Forest, logs: [Int], height: Int) -> List<Passage> {
  List.filled_by(forest.tiles.size, tile => way_out(forest, logs, height, tile))
}

fn way_out(forest: Forest, logs: [Int], height: Int, tile: Int) -> Passage {
  if forest.tiles[tile].is_channel { return :source }
  if forest.tiles[tile].ground > height { return :closed }
  if crest(forest, logs, tile) > height { :dead_end } else { :open }
}

// The forest at the end of a long drought, with the river at its lowest and no pools.
pub fn Flood.new(take forest: Frozen<Forest>, take logs: List<Int>) -> Flood {
  proved require are_on_separate_tiles(forest, logs)
  claim result.level == lowest_level and result.forest == forest and result.logs == logs

  is_river = spread.reached(forest.grid, ways_in(forest, lowest_level))
  surfaces = with_level(forest.tiles.map(tile => Int(tile.ground)), is_river, lowest_level)
  proof river_has_outlet(forest, logs, lowest_level)
  Flood { forest, level: lowest_level, surfaces, is_river, logs }
}

pub fn Flood.raised(self) -> Flood {
  require @level < @forest.highest_level
  claim result.level == @level + 1 and result.forest == @forest and result.logs == @logs

  // Water comes only to where the river is connected, and none is lost anywhere.
  claim every tile, surface in result.surfaces {
    surface == if is_connected(@forest, @level + 1, tile) { @level + 1 } else { @surfaces[tile] }
  }

  claim every tile, surface in result.surfaces { surface >= @surfaces[tile] }

  level = @level + 1
  is_river = spread.reached(@forest.grid, ways_in(@forest, level))
  proof rising_takes_in_lower_water(self)
  proof river_has_outlet(@forest, @logs, level)
  Flood { ..copy self, level, is_river, surfaces: with_level(@surfaces, is_river, level) }
}

pub fn Flood.lowered(self) -> Flood {
  require @level > lowest_level
  claim result.level == @level - 1 and result.forest == @forest and result.logs == @logs

  // Water leaves only where it has a way out, and none is gained anywhere.
  claim every tile, surface in result.surfaces {
    surface
      == if has_outlet(@forest, @logs, @level - 1, tile) { @level - 1 } else { @surfaces[tile] }
  }

  claim every tile, surface in result.surfaces { surface <= @surfaces[tile] }

  level = @level - 1
  drains = spread.reached(@forest.grid, ways_out(@forest, @logs, level))
  is_river = spread.reached(@forest.grid, ways_in(@forest, level))
  proof river_has_outlet(@forest, @logs, level)
  proof outlet_floods_next(@forest, @logs, level)
  Flood { ..copy self, level, is_river, surfaces: with_level(@surfaces, drains, level) }
}

// Whether `logs` differs from this flood's own only by moves from one river tile to another.
pub spec fn Flood.only_floats(self, logs: [Int]) -> Bool {
  are_on_separate_tiles(@forest, logs)
    and every tile in 0..@forest.grid.size { @is_river[tile] or logs.has(tile) == @logs.has(tile) }
}

// A log that's afloat holds nothing back, so moving it leaves the water as it is.
pub fn Flood.with_logs(self, take logs: List<Int>) -> Flood {
  proved require @only_floats(logs)
  claim result.logs == logs and result.surfaces == @surfaces
  claim result.level == @level and result.forest == @forest

  Flood { ..self, logs }
}

fn with_level(surfaces: [Int], is_changed: [Bool], level: Int) -> List<Int> {
  List.filled_by(surfaces.size, tile => if is_changed[tile] { level } else { surfaces[tile] })
}

pub fn Flood.is_wet(self, tile: Int) -> Bool { @forest.tiles[tile].is_covered(@surfaces[tile]) }
pub fn Flood.is_pool(self, tile: Int) -> Bool { @is_wet(tile) and not @is_river[tile] }

// A cut-off pool is exactly as high as its lowest rim. Its water has a way out at its own height,
// and none at any height below that.
pub proof fn pool_is_at_lowest_rim(flood: Flood, tile: Int, lower: Int) {
  require flood.forest.grid.has(tile) and flood.is_pool(tile) and lower < flood.surfaces[tile]
  claim has_outlet(flood.forest, flood.logs, flood.surfaces[tile], tile)
  claim not has_outlet(flood.forest, flood.logs, lower, tile)

  if lower >= flood.level {
    nothing_stands_above_outlet(flood, lower)
  } else {
    spread.reaches_more(
      flood.forest.grid,
      ways_out(flood.forest, flood.logs, lower),
      ways_in(flood.forest, flood.level),
    )
  }
}

// The claims above get their meaning from `ways_in`, `ways_out` and `crest`, which the code uses
// too. Those below speak only of the ground, the logs and the channel, so a slip in the three
// breaks them.

// Whether these tiles leave out the main channel, and have ground of this height all round them. A
// tile that has one of `dams` on it may be a level lower.
pub spec fn is_ringed(forest: Forest, hollow: [Bool], height: Int, dams: [Int]) -> Bool {
  hollow.size == forest.grid.size and every tile in 0..hollow.size {
    if hollow[tile] {
      not forest.tiles[tile].is_channel and every beside in 0..hollow.size {
        if forest.grid.are_neighbors(tile, beside) and not hollow[beside] {
          forest.tiles[beside].ground >= (if dams.has(beside) { height - 1 } else { height })
        }
      }
    }
  }
}

// The river never gets into a hollow whose banks it hasn't topped.
pub proof fn river_stays_out(flood: Flood, hollow: [Bool]) {
  require is_ringed(flood.forest, hollow, flood.level, [])
  claim every tile, is_inside in hollow { not (is_inside and flood.is_river[tile]) }

  spread.stays_inside(
    flood.forest.grid,
    ways_in(flood.forest, flood.level),
    range_list(0, hollow.size)
      .map(tile => not hollow[tile] and flood.forest.tiles[tile].ground < flood.level),
  )
}

// As the river falls, a hollow keeps its water up to the top of its banks and its dams.
pub proof fn banks_and_dams_hold(flood: Flood, hollow: [Bool], height: Int) {
  require flood.level > lowest_level and is_ringed(flood.forest, hollow, height, flood.logs)
  claim every tile, surface in flood.lowered().surfaces {
    if hollow[tile] { surface >= min(flood.surfaces[tile], height) }
  }

  if height >= flood.level {
    spread.stays_inside(
      flood.forest.grid,
      ways_out(flood.forest, flood.logs, flood.level - 1),
      hollow.map(is_inside => not is_inside),
    )
  }
}
