part of game

proof fn outlet_gives_headroom(water: Flood, tile: Int) {
  claim if water.forest.grid.has(tile)
      and water.is_wet(tile)
      and water.forest.tiles[tile].branch is some(branch)
      and water.level < branch
      and flood.has_outlet(water.forest, water.logs, branch - 1, tile) {
    water.surfaces[tile] < branch
  }

  if water.forest.grid.has(tile)
      and water.is_pool(tile)
      and water.forest.tiles[tile].branch is some(branch)
      and water.surfaces[tile] >= branch {
    flood.pool_is_at_lowest_rim(water, tile, branch - 1)
  }
}

proof fn swim_is_within(water: Flood, from: Int, route: [Int], to: Int, shunned: Int?) {
  require water.forest.grid.has(from)
  claim if is_swim(water, from, route, to) and (every tile in route { tile != shunned }) {
    spread.is_within(water.forest.grid, swimming_ways(water, from, shunned), to, route.size)
  }

  if route.size > 0 {
    earlier = route[..route.size - 1]
    swim_is_within(water, from, earlier, earlier.last() else from, shunned)
  }
}

// A route is found from its end, so until it's turned round it lists the last tile first.
spec fn is_swim_backward(water: Flood, from: Int, route: [Int], to: Int) -> Bool {
  water.forest.grid.has(from) and (route.first() else from) == to and every at, tile in route {
    can_swim(water, tile)
      and water.forest.grid.are_neighbors(
        if at == route.size - 1 { from } else { route[at + 1] },
        tile,
      )
  }
}

// However few steps reach `far`, this many fewer reach `near`.
spec fn is_nearer_by(grid: Grid, passages: [Passage], near: Int, far: Int, saved: Int) -> Bool {
  every distance: Distance {
    if spread.is_within(grid, passages, far, distance.steps) {
      spread.is_within(grid, passages, near, distance.steps - saved)
    }
  }
}

// No more steps can be saved than the whole way takes.
proof fn saves_no_more(
  grid: Grid,
  passages: [Passage],
  near: Int,
  far: Int,
  saved: Int,
  whole: Distance,
) {
  require is_nearer_by(grid, passages, near, far, saved)
  claim if spread.is_within(grid, passages, far, whole.steps) { saved <= whole.steps }
}
