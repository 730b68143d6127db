// Finds all that can be reached from somewhere. Water and dolphins both get about in this way.
import ./grid { Grid }

part proofs/spread

// What a tile does to whatever is spreading. A dead end can be entered, but leads no further.
pub type Passage = source | open | dead_end | closed

pub fn Passage.leads_on(self) -> Bool { self is :source | :open }

pub spec data Distance { steps: Int }

// A tile is reached if some chain of neighbors leads to it from a source.
pub spec fn is_reached(grid: Grid, passages: [Passage], tile: Int) -> Bool {
  any distance: Distance { is_within(grid, passages, tile, distance.steps) }
}

pub spec fn is_within(grid: Grid, passages: [Passage], tile: Int, steps: Int) -> Bool {
  if steps < 0 or passages.size != grid.size or not grid.has(tile) { return false }
  if passages[tile] == :source { return true }
  passages[tile] != :closed and any from in 0..grid.size {
    grid.are_neighbors(from, tile)
      and passages[from].leads_on()
      and is_within(grid, passages, from, steps - 1)
  }
}

// Whether `from` is the tile before `tile` on some shortest way there.
pub spec fn is_just_before(grid: Grid, passages: [Passage], from: Int, tile: Int) -> Bool {
  grid.are_neighbors(from, tile) and passages[from].leads_on() and every distance: Distance {
    if is_within(grid, passages, tile, distance.steps) {
      is_within(grid, passages, from, distance.steps - 1)
    }
  }
}

// Whether `inside` has every source, and every tile that one of its own leads on to.
pub spec fn encloses(grid: Grid, passages: [Passage], inside: [Bool]) -> Bool {
  passages.size == grid.size and inside.size == grid.size and every from in 0..grid.size {
    (if passages[from] == :source { inside[from] }) and every to in 0..grid.size {
      if inside[from] and passages[from].leads_on() and grid.are_neighbors(from, to) {
        inside[to] or passages[to] == :closed
      }
    }
  }
}

pub spec fn is_no_wider(narrow: [Passage], wide: [Passage]) -> Bool {
  narrow.size == wide.size and every tile in 0..narrow.size {
    (if narrow[tile] == :source { wide[tile] == :source })
      and (if narrow[tile].leads_on() { wide[tile].leads_on() })
      and (if wide[tile] == :closed { narrow[tile] == :closed })
  }
}

// A breadth-first search. Its queue holds every tile that has been found, in the order of finding.
data Search {
  came_from: List<Int?>,
  queue: List<Int> = [],
  // For each tile that has been found, the steps that it took to get there.
  depths: ProofOnly<List<Int>>,
}

fn Search.find(edit self, tile: Int, from: Int) {
  @came_from[tile] = from
  @queue.push(tile)
}

fn Search.new(grid: Grid, passages: [Passage]) -> Search {
  proved require passages.size == grid.size
  claim result.is_sound(grid, passages) and result.has_sources(passages)
  claim result.is_tree(grid, passages) and result.is_in_order() and result.is_no_deeper(0)
  claim result.is_counted()

  var search = Search {
    came_from: List.filled(grid.size, none),
    depths: proof_only(passages.map(_ => 0)),
  }

  for tile, passage in passages {
    if passage == :source { search.find(tile, tile) }
  }

  search
}

fn Search.look_around(edit self, grid: Grid, passages: [Passage], from: Int) {
  proved require @is_sound(grid, passages) and @queue.has(from)
  proved require @has_sources(passages) and @is_tree(grid, passages) and @is_in_order()
  proved require @is_no_deeper(@depths[from] + 1) and @is_counted()
  claim @is_counted()
  claim @is_sound(grid, passages) and @extends(old self) and @has_looked(grid, passages, from)
  claim @is_tree(grid, passages) and @is_in_order() and @is_no_deeper(@depths[from] + 1)

  if not passages[from].leads_on() { return }
  for to in grid.neighbors(from) {
    invariant @is_sound(grid, passages) and @extends(old self)
    invariant @is_no_deeper(@depths[from] + 1) and @is_counted()

    if @came_from[to] is none and passages[to] != :closed {
      proof reaches_neighbor(grid, passages, from, to)
      @find(to, from)
      @depths = proof_only(@depths.with_item_at(to, @depths[from] + 1))
    }
  }
}

// Gives, for each tile that's reached, the tile before it on a shortest way there. A source comes
// from itself.
pub fn ways(grid: Grid, passages: [Passage]) -> List<Int?> {
  proved require passages.size == grid.size
  claim result.size == grid.size
  claim every tile in 0..grid.size {
    if result[tile] is not none { is_reached(grid, passages, tile) }
  }

  claim every tile in 0..grid.size {
    if result[tile] is not none { is_within(grid, passages, tile, grid.size) }
  }

  claim encloses(grid, passages, result.map(from => from is not none))
  claim every tile in 0..grid.size {
    if result[tile] is some(from) and passages[tile] != :source {
      is_just_before(grid, passages, from, tile)
        and result[from] is not none
        and passages[tile] != :closed
    }
  }

  var search = Search(grid, passages), done = 0
  while done < search.queue.size {
    // The queue is never longer than the forest has tiles, so the search ends.
    decreases grid.size - done
    invariant search.is_counted()

    // The front of the queue has been looked round, so once that's all of it, nothing is left to
    // find.
    invariant search.is_sound(grid, passages) and search.has_sources(passages)
    invariant every at in 0..done { search.has_looked(grid, passages, search.queue[at]) }

    // The queue goes from near to far, so each tile is first found by a shortest way.
    invariant search.is_tree(grid, passages) and search.is_in_order()
    invariant if done < search.queue.size {
      search.is_no_deeper(search.depths[search.queue[done]] + 1)
    }

    from = copy search.queue[done]
    search.look_around(grid, passages, from)
    done += 1
  }

  proof finds_shortest_ways(search, grid, passages)
  proof finds_within_size(search, grid, passages)
  search.came_from
}

pub fn reached(grid: Grid, passages: [Passage]) -> List<Bool> {
  proved require passages.size == grid.size
  claim encloses(grid, passages, result)
  claim every tile in 0..grid.size {
    if result[tile] { passages[tile] != :closed }
  }

  claim every tile in 0..grid.size { result[tile] == is_reached(grid, passages, tile) }

  found = ways(grid, passages).map(from => from is not none)
  proof stays_inside(grid, passages, found)
  found
}
