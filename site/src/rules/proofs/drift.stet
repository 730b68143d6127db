part of drift

// The arrows that lie ahead of all the logs. Each step uses some up, which is why the drift ends.
spec fn way_left(forest: Forest, logs: [Int]) -> Int {
  claim 0 <= result <= logs.size * forest.grid.size

  log = logs.last() else return 0
  way_left(forest, logs[..logs.size - 1]) + arrows_from(forest, log, forest.grid.size)
}

proof fn limit_is_idle(forest: Forest, tile: Int, limit: Int) {
  require arrows_from(forest, tile, limit) < limit
  claim arrows_from(forest, tile, limit + 1) == arrows_from(forest, tile, limit)

  if pointed_at(forest, tile) is some(next) { limit_is_idle(forest, next, limit - 1) }
}

// Each log has either stayed where it was, or gone one tile downstream. A round implies this, and
// unlike a round, it still holds when the last log is left out, as the lemma below needs.
spec fn is_one_step(water: Flood, before: [Int], after: [Int]) -> Bool {
  after.size == before.size
    and every at, log in before { after[at] == log or downstream(water, log) == after[at] }
}

proof fn moving_shortens_way(water: Flood, before: [Int], after: [Int]) {
  require every log in before { water.forest.grid.has(log) }
  require is_one_step(water, before, after)
  claim if has_no_ring(water.forest) {
    after == before or way_left(water.forest, after) < way_left(water.forest, before)
  }

  if before.size > 0 and has_no_ring(water.forest) {
    last = before.size - 1
    moving_shortens_way(water, before[..last], after[..last])
    if after[last] != before[last] {
      limit_is_idle(water.forest, after[last], water.forest.grid.size - 1)
    }
  }
}

proof fn no_way_left_is_rest(water: Flood, logs: [Int]) {
  require every log in logs { water.forest.grid.has(log) }
  claim if way_left(water.forest, logs) == 0 {
    every log in logs { downstream(water, log) is none }
  }

  if logs.size > 0 { no_way_left_is_rest(water, logs[..logs.size - 1]) }
}
