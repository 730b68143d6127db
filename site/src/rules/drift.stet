// How logs drift on the currents after the river has moved.
import ./flood { Flood, are_on_separate_tiles }
import ./forest { Forest }

part proofs/drift

// Currents run only in the river, and a log needs clear water both where it is and where it's
// going.
pub fn can_drift_through(water: Flood, tile: Int) -> Bool {
  claim if result and water.forest.tiles[tile].branch is some(branch) {
    water.surfaces[tile] < branch
  }

  claim result
    == (flood.is_connected(water.forest, water.level, tile)
      and water.forest.tiles[tile].is_clear(water.level))

  water.is_river[tile] and water.forest.tiles[tile].is_clear(water.surfaces[tile])
}

// The tile that this one's arrow points at.
pub spec fn pointed_at(forest: Forest, tile: Int) -> Int? {
  if not forest.grid.has(tile) { return none }
  forest.grid.step(tile, try forest.tiles[tile].current)
}

// The next tile downstream, if the current can carry a log there.
pub fn downstream(water: Flood, tile: Int) -> Int? {
  require water.forest.grid.has(tile)
  claim if result is some(next) {
    water.forest.grid.are_neighbors(tile, next)
      and can_drift_through(water, tile)
      and can_drift_through(water, next)
  }

  // It's the tile that the arrow points at, whenever both are clear.
  claim if pointed_at(water.forest, tile) is some(next)
      and can_drift_through(water, tile)
      and can_drift_through(water, next) {
    result == next
  } else {
    result is none
  }

  next = try water.forest.grid.step(tile, try water.forest.tiles[tile].current)
  if can_drift_through(water, tile) and can_drift_through(water, next) { next } else { none }
}

// The logs take turns, in their order in the list. In its turn a log goes one tile downstream,
// unless that tile has a dolphin, a log that has had its turn, or one that's still waiting for it.
pub spec fn is_one_round(water: Flood, dolphins: [Int], before: [Int], after: [Int]) -> Bool {
  after.size == before.size
    and every at in 0..before.size { has_had_turn(water, dolphins, before, after, at) }
}

pub spec fn has_had_turn(
  water: Flood,
  dolphins: [Int],
  before: [Int],
  after: [Int],
  at: Int,
) -> Bool {
  next = downstream(water, before[at]) else return after[at] == before[at]
  is_free = not dolphins.has(next)
    and (every earlier in 0..at { after[earlier] != next })
    and (every later in at..before.size { before[later] != next })
  after[at] == if is_free { next } else { before[at] }
}

// Each log is where it was, or has been afloat in clear water at both ends of its way.
pub spec fn has_only_drifted(water: Flood, logs: [Int], dolphins: [Int]) -> Bool {
  are_on_separate_tiles(water.forest, logs)
    and logs.size == water.logs.size
    and every at, log in logs {
      log == water.logs[at]
        or (can_drift_through(water, water.logs[at])
          and can_drift_through(water, log)
          and not dolphins.has(log))
    }
}

// No log could go any further.
pub spec fn is_at_rest(water: Flood, logs: [Int], dolphins: [Int]) -> Bool {
  every log in logs {
    if downstream(water, log) is some(next) { logs.has(next) or dolphins.has(next) }
  }
}

// How many arrows can be followed from a tile, counting no further than `limit`.
pub spec fn arrows_from(forest: Forest, tile: Int, limit: Int) -> Int {
  claim 0 <= result <= max(limit, 0)

  if limit <= 0 { return 0 }
  next = pointed_at(forest, tile) else return 0
  1 + arrows_from(forest, next, limit - 1)
}

// Only a current that runs in a ring can have as many arrows as the forest has tiles.
pub spec fn has_no_ring(forest: Forest) -> Bool {
  every tile in 0..forest.grid.size {
    arrows_from(forest, tile, forest.grid.size) < forest.grid.size
  }
}

// A tile of some current that runs in a ring, whether or not a log could get round it.
pub fn find_ring(forest: Forest) -> Int? {
  claim (result is none) == has_no_ring(forest)

  // After as many arrows as there are tiles, any that only lead into the ring have been left
  // behind.
  for source in 0..forest.grid.size {
    if follow_arrows(forest, source, forest.grid.size) is some(tile) { return tile }
  }

  none
}

// Where this many arrows lead, or none if they give out sooner.
fn follow_arrows(forest: Forest, tile: Int, count: Size) -> Int? {
  require forest.grid.has(tile)
  claim (result is none) == (arrows_from(forest, tile, count) < count)

  if count == 0 { return tile }
  follow_arrows(forest, try forest.grid.step(tile, try forest.tiles[tile].current), count - 1)
}

// Moves each log in turn by one tile, unless another log or a dolphin is in its way.
fn step(water: Flood, logs: [Int], dolphins: [Int]) -> List<Int> {
  proved require has_only_drifted(water, logs, dolphins)
  claim has_only_drifted(water, result, dolphins)
  claim is_one_round(water, dolphins, logs, result)

  // Where two currents merge, a log never loses a free tile to one that's later in the list.
  claim every later in 0..logs.size {
    every earlier in 0..later {
      result[later] == logs[later]
        or downstream(water, logs[earlier]) != result[later]
        or logs.has(result[later])
    }
  }

  var moved: List<Int> = logs
  for at, log in logs {
    next = downstream(water, log) else continue
    if not moved.has(next) and not dolphins.has(next) { moved[at] = next }
  }

  moved
}

// Where the logs are at first, and then after each step until they all stop.
pub type Course = List<List<Int>>

pub fn course(water: Flood, dolphins: [Int]) -> Course {
  claim result.size >= 1 and result[0] == water.logs
  claim every at in 1..result.size { is_one_round(water, dolphins, result[at - 1], result[at]) }
  claim every logs in result { has_only_drifted(water, logs, dolphins) }

  // The logs drift as far as they can.
  claim if has_no_ring(water.forest) { is_at_rest(water, result[result.size - 1], dolphins) }

  var steps: Course = [water.logs]

  // A current that ran in a ring would never let go of a log, so the steps are limited. There are
  // enough for each log by itself to cross every tile.
  for round in 0..water.logs.size * water.forest.grid.size {
    invariant if has_no_ring(water.forest) {
      way_left(water.forest, steps[steps.size - 1]) + round
        <= water.logs.size * water.forest.grid.size
    }

    moved = step(water, steps[steps.size - 1], dolphins)
    if moved == steps[steps.size - 1] { break }
    proof moving_shortens_way(water, steps[steps.size - 1], moved)
    steps.push(moved)
  }

  proof no_way_left_is_rest(water, steps[steps.size - 1])
  steps
}

// The water as it is once the logs have stopped.
pub fn settled(water: Flood, dolphins: [Int]) -> Flood {
  claim course(water, dolphins).last() == result.logs
  claim has_only_drifted(water, result.logs, dolphins)
  claim result.surfaces == water.surfaces and result.level == water.level
  claim result.forest == water.forest

  steps = course(water, dolphins)
  water.with_logs(steps[steps.size - 1])
}
