part of spread

// Every tile that has been found can really be reached, and is in the queue.
spec fn Search.is_sound(self, grid: Grid, passages: [Passage]) -> Bool {
  @came_from.size == grid.size
    and passages.size == grid.size
    and (every tile in @queue { grid.has(tile) and is_reached(grid, passages, tile) })
    and (every tile in 0..grid.size {
      if @came_from[tile] is not none { @queue.has(tile) }
    })
}

// The queue has one place for each tile that has been found.
spec fn Search.is_counted(self) -> Bool {
  @queue.size == @came_from.count(from => from is not none)
}

spec fn Search.has_sources(self, passages: [Passage]) -> Bool {
  every tile in 0..passages.size {
    if passages[tile] == :source { @came_from[tile] is not none }
  }
}

spec fn Search.has_looked(self, grid: Grid, passages: [Passage], from: Int) -> Bool {
  every to in 0..grid.size {
    if passages[from].leads_on() and grid.are_neighbors(from, to) {
      (@came_from[to] is not none and @depths[to] <= @depths[from] + 1) or passages[to] == :closed
    }
  }
}

spec fn Search.extends(self, earlier: Search) -> Bool {
  @queue.size >= earlier.queue.size
    and (every at in 0..earlier.queue.size { @queue[at] == earlier.queue[at] })
    and (every tile in 0..earlier.came_from.size {
      if earlier.came_from[tile] is not none {
        @came_from[tile] is not none and @depths[tile] == earlier.depths[tile]
      }
    })
}

// Every tile that has been found is a source, or is one step deeper than the one that it came from.
spec fn Search.is_tree(self, grid: Grid, passages: [Passage]) -> Bool {
  @depths.size == grid.size
    and (every tile in @queue { @came_from[tile] is not none })
    and every tile in 0..grid.size {
      if @came_from[tile] is some(from) {
        0 <= @depths[tile] < @queue.size
          and is_within(grid, passages, tile, @depths[tile])
          and if passages[tile] == :source {
            @depths[tile] == 0
          } else {
            grid.are_neighbors(from, tile)
              and passages[from].leads_on()
              and @came_from[from] is not none
              and @depths[tile] == @depths[from] + 1
          }
      }
    }
}

spec fn Search.is_in_order(self) -> Bool {
  every later in 0..@queue.size {
    every earlier in 0..later { @depths[@queue[earlier]] <= @depths[@queue[later]] }
  }
}

spec fn Search.is_no_deeper(self, depth: Int) -> Bool {
  every tile in @queue { @depths[tile] <= depth }
}

spec fn Search.is_finished(self, grid: Grid, passages: [Passage]) -> Bool {
  @is_sound(grid, passages)
    and @has_sources(passages)
    and @is_tree(grid, passages)
    and every from in 0..grid.size {
      if @came_from[from] is not none { @has_looked(grid, passages, from) }
    }
}

proof fn no_way_is_shorter(search: Search, grid: Grid, passages: [Passage], steps: Int) {
  require search.is_finished(grid, passages)
  claim every tile in 0..grid.size {
    if is_within(grid, passages, tile, steps) {
      search.came_from[tile] is not none and search.depths[tile] <= steps
    }
  }

  if steps >= 0 { no_way_is_shorter(search, grid, passages, steps - 1) }
}

proof fn more_steps_reach_too(grid: Grid, passages: [Passage], few: Int, many: Int) {
  claim every tile in 0..grid.size {
    if few <= many and is_within(grid, passages, tile, few) {
      is_within(grid, passages, tile, many)
    }
  }

  if few >= 0 { more_steps_reach_too(grid, passages, few - 1, many - 1) }
}

proof fn finds_shortest_way(search: Search, grid: Grid, passages: [Passage], tile: Int) {
  require search.is_finished(grid, passages) and grid.has(tile)
  claim if search.came_from[tile] is some(from) and passages[tile] != :source {
    is_just_before(grid, passages, from, tile)
  }

  if search.came_from[tile] is some(from) and passages[tile] != :source {
    prove every distance: Distance {
      if is_within(grid, passages, tile, distance.steps) {
        is_within(grid, passages, from, distance.steps - 1)
      }
    } by {
      no_way_is_shorter(search, grid, passages, distance.steps)
      more_steps_reach_too(grid, passages, search.depths[from], distance.steps - 1)
    }
  }
}

proof fn finds_shortest_ways(search: Search, grid: Grid, passages: [Passage]) {
  require search.is_finished(grid, passages)
  claim every tile in 0..grid.size {
    if search.came_from[tile] is some(from) and passages[tile] != :source {
      is_just_before(grid, passages, from, tile)
    }
  } by {
    finds_shortest_way(search, grid, passages, tile)
  }
}

proof fn finds_within_size(search: Search, grid: Grid, passages: [Passage]) {
  require search.is_finished(grid, passages) and search.is_counted()
  claim every tile in 0..grid.size {
    if search.came_from[tile] is not none { is_within(grid, passages, tile, grid.size) }
  } by {
    more_steps_reach_too(grid, passages, search.depths[tile], grid.size)
  }
}

proof fn reaches_within(grid: Grid, passages: [Passage], tile: Int, distance: Distance) {
  require is_within(grid, passages, tile, distance.steps)
  claim is_reached(grid, passages, tile)
}

proof fn reaches_neighbor(grid: Grid, passages: [Passage], from: Int, to: Int) {
  require passages.size == grid.size and grid.are_neighbors(from, to)
  require is_reached(grid, passages, from) and passages[from].leads_on() and passages[to] != :closed
  claim is_reached(grid, passages, to)

  prove every distance: Distance {
    if is_within(grid, passages, from, distance.steps) { is_reached(grid, passages, to) }
  } by {
    reaches_within(grid, passages, to, Distance { steps: distance.steps + 1 })
  }
}

proof fn stays_inside_within(grid: Grid, passages: [Passage], inside: [Bool], steps: Int) {
  require encloses(grid, passages, inside)
  claim every tile in 0..grid.size {
    if is_within(grid, passages, tile, steps) { inside[tile] }
  }

  if steps >= 0 { stays_inside_within(grid, passages, inside, steps - 1) }
}

// Nothing is reached outside of an enclosure. Every fact about where water can't go comes from
// this.
pub proof fn stays_inside(grid: Grid, passages: [Passage], inside: [Bool]) {
  require encloses(grid, passages, inside)
  claim every tile in 0..grid.size {
    if is_reached(grid, passages, tile) { inside[tile] }
  }

  prove every distance: Distance {
    every tile in 0..grid.size {
      if is_within(grid, passages, tile, distance.steps) { inside[tile] }
    }
  } by {
    stays_inside_within(grid, passages, inside, distance.steps)
  }
}

proof fn reaches_more_within(grid: Grid, narrow: [Passage], wide: [Passage], steps: Int) {
  require is_no_wider(narrow, wide)
  claim every tile in 0..grid.size {
    if is_within(grid, narrow, tile, steps) { is_within(grid, wide, tile, steps) }
  }

  if steps >= 0 { reaches_more_within(grid, narrow, wide, steps - 1) }
}

// Opening a way never cuts anything off.
pub proof fn reaches_more(grid: Grid, narrow: [Passage], wide: [Passage]) {
  require is_no_wider(narrow, wide)
  claim every tile in 0..grid.size {
    if is_reached(grid, narrow, tile) { is_reached(grid, wide, tile) }
  }

  prove every distance: Distance {
    every tile in 0..grid.size {
      if is_within(grid, narrow, tile, distance.steps) {
        is_within(grid, wide, tile, distance.steps)
      }
    }
  } by {
    reaches_more_within(grid, narrow, wide, distance.steps)
  }
}
