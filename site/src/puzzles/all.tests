import ../rules/drift
import ../rules/game { Game }
import ../rules/helpers { Survey, follow_hints, swim_to }
import ../rules/solver

test "no way of playing beats a forest's par" {
  set_time_limit(120s)
  puzzle = puzzles[each(0..puzzles.size)]
  expect Survey(puzzle.start()).changes_left(puzzle.start()) == puzzle.par
}

test "following the hints wins in par" {
  set_time_limit(120s)
  puzzle = puzzles[each(0..puzzles.size)]
  expect follow_hints(puzzle.start()) == puzzle.par
}

test "the hints win in par even if the search only just kept within its limit at the start" {
  set_time_limit(120s)
  puzzle = puzzles[each(0..puzzles.size)]
  var too_few = 0, enough = solver.most_positions
  while enough - too_few > 1 {
    limit = (too_few + enough) / 2
    if solver.hint(puzzle.start(), limit: limit) == :cannot_tell {
      too_few = limit
    } else {
      enough = limit
    }
  }

  expect follow_hints(puzzle.start(), limit: enough) == puzzle.par
}

// Does as the hint says, and expects to be as near to a win as any play could have got.
fn check_hint(survey: Survey, position: Game) {
  left = survey.changes_left(position)
  var attempt = copy position
  match solver.hint(position) {
    :dead_end => expect left is none
    :cannot_tell => panic("a hint can always tell in these forests")
    :fetch_calf => {
      swim_to(edit attempt, position.calf)
      expect not position.have_met() and left is not none and survey.changes_left(attempt) == left
    }
    :swim_home(tile) => {
      swim_to(edit attempt, tile)
      expect attempt.is_won()
    }
    :change(move) => {
      swim_to(edit attempt, move.tile)
      _ = attempt.change(move.tide)
      expect survey.changes_left(attempt) is some(rest) and left == rest + 1
    }
  }
}

test "wherever play has led, a hint is on a best line, and a dead end really is one" {
  set_time_limit(300s)
  survey = Survey(puzzles[each(0..puzzles.size)].start())
  for position in survey.positions {
    if not position.is_won() { check_hint(survey, position) }
  }
}

test "the logs are at rest when a forest begins" {
  start = puzzles[each(0..puzzles.size)].start()
  expect drift.course(start.water, []).size == 1
}

// The proof that logs drift as far as they can leaves out a forest that has one.
test "no current runs in a ring" {
  forest = puzzles[each(0..puzzles.size)].start().water.forest
  for source in 0..forest.grid.size {
    var tile = source, passed = Set<Int>()
    while forest.tiles[tile].current is some(direction) {
      expect not passed.has(tile)
      passed.add(tile)
      tile = forest.grid.step(tile, direction) else break
    }
  }
}

// A hint might then have the mother pass the calf by, which no forest's advice explains.
test "no calf waits where it could stop a log" {
  start = puzzles[each(0..puzzles.size)].start()
  forest = start.water.forest
  for tile, place in forest.tiles {
    if place.current is some(direction) { expect forest.grid.step(tile, direction) != start.calf }
  }
}

test "in the first forest, it's four strokes from one side of the calf to the other" {
  var attempt = puzzles[0].start()
  for _ in 0..2 { _ = attempt.change(:rise) }
  swim_to(edit attempt, 2 * 11 + 6)
  expect attempt.route_to(2 * 11 + 8)?.size == 4
}

expect Set.of(puzzles.map(puzzle => puzzle.name)).size == puzzles.size
