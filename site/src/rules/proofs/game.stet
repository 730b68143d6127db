part of game

proof fn outlet_gives_headroom(water: Flood, tile: Int) {
  claim if water.forest.grid.has(tile)
      and water.is_wet(tile)
      and water.forest.tiles[tile].branch is some(branch)
      and water.level < branch
      and flood.has_outlet(water.forest, water.logs, branch - 1, tile) {
    water.surfaces[tile] < branch
  }

  if water.forest.grid.has(tile)
      and water.is_pool(tile)
      and water.forest.tiles[tile].branch is some(branch)
      and water.surfaces[tile] >= branch {
    flood.pool_is_at_lowest_rim(water, tile, branch - 1)
  }
}
