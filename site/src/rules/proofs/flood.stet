part of flood

proof fn river_has_outlet(forest: Forest, logs: [Int], level: Int) {
  claim every tile in 0..forest.grid.size {
    if is_connected(forest, level, tile) { has_outlet(forest, logs, level, tile) }
  }

  spread.reaches_more(forest.grid, ways_in(forest, level), ways_out(forest, logs, level))
}

proof fn outlet_floods_next(forest: Forest, logs: [Int], height: Int) {
  require height < forest.highest_level
  claim every tile in 0..forest.grid.size {
    if has_outlet(forest, logs, height, tile) { is_connected(forest, height + 1, tile) }
  }

  spread.reaches_more(forest.grid, ways_out(forest, logs, height), ways_in(forest, height + 1))
}

proof fn nothing_stands_above_outlet(flood: Flood, height: Int) {
  require height >= flood.level
  claim every tile, surface in flood.surfaces {
    if has_outlet(flood.forest, flood.logs, height, tile) { surface <= height }
  }

  spread.stays_inside(
    flood.forest.grid,
    ways_out(flood.forest, flood.logs, height),
    flood.surfaces.map(surface => surface <= height),
  )
}

// The rising river joins every pool that it has caught up with, and none that's higher.
proof fn rising_takes_in_lower_water(flood: Flood) {
  require flood.level < flood.forest.highest_level
  claim every tile, surface in flood.surfaces {
    if is_connected(flood.forest, flood.level + 1, tile) {
      surface <= flood.level + 1
    } else {
      not flood.is_wet(tile) or surface > flood.level
    }
  }

  outlet_floods_next(flood.forest, flood.logs, flood.level)
  river_has_outlet(flood.forest, flood.logs, flood.level + 1)
  nothing_stands_above_outlet(flood, flood.level + 1)
}
