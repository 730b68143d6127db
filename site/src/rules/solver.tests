import ./chart { Chart }
import ./forest { Forest, Tile }
import ./grid { Direction, Grid }
import ./helpers { Survey, follow_hints, game_of }

test "nothing needs changing if the calf can be reached already" {
  var attempt = game_of("0~M 0 0C")
  expect solve(attempt) == some([]) and hint(attempt) == :fetch_calf
  expect attempt.swim(1) and attempt.swim(2)
  expect hint(attempt) == :swim_home(0)
}

test "the way back counts too" {
  moves = solve(game_of("0~M 0/2 0 1 0C", last_flood: 2)) else panic("there's a way")
  expect moves.map(move => move.tide) == [:rise, :fall]
  expect moves.map(move => move.tile) == [2, 2]
}

test "the mother is sent to stop a log that would plug the way" {
  rows = """
    0~M 0   0  0 1 0C
    0~  0o> 0^ 4 4 4
    """
  expect hint(game_of(rows, last_flood: 2)) == :change(Move { tile: 2, tide: :rise })
}

test "a calf behind a tree is a dead end" { expect hint(game_of("0~M 0T 0C")) == :dead_end }

test "a calf that's out of reach stops a log that would plug the way" {
  rows = """
    0~M 1 1   4
    4   4 0C^ 0o<
    """
  expect solve(game_of(rows, last_flood: 2)) == some([Move { tile: 0, tide: :rise }])
}

test "a calf in reach is left where it is, if it takes both dolphins to stop the logs" {
  rows = """
    4  0ov 4
    4  0Cv 0
    0~ 1   0M
    4  0^  0
    4  0o^ 4
    """
  expect hint(game_of(rows, last_flood: 2)) == :change(Move { tile: 10, tide: :rise })
}

test "the mother can't swim past the calf and leave it behind" {
  rows = """
    4  0ov 4  4
    0M 0Cv 0  4
    4  2   0< 0o<
    4  0~  4  4
    """
  expect hint(game_of(rows, last_flood: 3)) == :dead_end
}

test "nor can she wait on the calf's tile, and leave it behind afterward" {
  rows = """
    4    0ov 4  4
    0M/2 0Cv 0  4
    0T   2   0< 2o<
    0~   0~  4  4
    """
  expect hint(game_of(rows, last_flood: 3)) == :dead_end
}

test "a calf that the only way in would trap under a branch is a dead end" {
  expect hint(game_of("0~M 1 0C/2", last_flood: 2)) == :dead_end
}

test "a search that passes its limit says so, and doesn't call it a dead end" {
  attempt = game_of("0~M 2 0C", last_flood: 3)
  expect solve(attempt, limit: 1) fails TooTangled {}
  expect hint(attempt, limit: 1) == :cannot_tell
  expect solve(attempt, limit: 2)?.size == 2
}

type Ground = Int where 0 <= it <= 2
type Spot = Int where 0 <= it < 12
type Feature = tree | branch
data Patch { ground: Ground, current: Direction }

// A forest of three rows of four, with the main channel in one corner. It's crowded with logs and
// currents, so that it often matters where each dolphin waits.
data Sketch {
  patches: [Patch; 11],
  logs: [Spot; 4],
  features: [(Spot, Feature); 2],
  mother: Spot,
  calf: Spot,
}

fn Sketch.start(self) -> Game {
  var tiles: List<Tile> = [Tile { ground: 0, is_channel: true }], logs = List<Int>()
  for patch in @patches {
    tiles.push(Tile { ground: patch.ground, current: patch.current })
  }

  for (spot, feature) in @features {
    tiles[spot] = match feature {
      :tree => Tile { ..tiles[spot], has_tree: spot != 0 }
      :branch => Tile { ..tiles[spot], branch: tiles[spot].ground + 2 }
    }
  }

  for spot in [@mother, @calf] {
    tiles[spot] = Tile { ..tiles[spot], ground: 0, has_tree: false, branch: none }
  }

  for spot in @logs {
    if not (logs + [0, @mother, @calf]).has(spot) { logs.push(spot) }
  }

  forest = Forest { grid: Grid { width: 4, size: 12 }, tiles, highest_level: 3 }
  Game.start(Chart { forest, logs, mother: @mother, calf: @calf }, 3, 1)
    else panic("a flood leaves water on the lowest ground")
}

test "in any small forest, the solver needs as many changes as the best play does" (
  sketch: Sketch,
) {
  survey = Survey(sketch.start())
  for position in survey.positions {
    expect solve(position).map(moves => moves.size) == survey.changes_left(position)
  }
}

// The fewest positions that the search has to be allowed, to give any answer.
fn tightest_limit(attempt: Game) -> Int {
  var limit = 1
  while hint(attempt, limit: limit) == :cannot_tell { limit += 1 }
  limit
}

test "a limit never changes the answer, and if it's enough at the start, it is for every hint" (
  sketch: Sketch,
) {
  start = sketch.start()
  limit = tightest_limit(start)
  expect solve(start, limit: limit) == solve(start)
  if solve(start) is some(moves) { expect follow_hints(start, limit: limit) == moves.size }
}
