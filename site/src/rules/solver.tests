import ./helpers { game_of }

test "nothing needs changing if the calf can be reached already" {
  var attempt = game_of("0~M 0 0C")
  expect solve(attempt) == some([]) and hint(attempt) == :fetch_calf
  expect attempt.swim(1) and attempt.swim(2)
  expect hint(attempt) == :swim_home(0)
}

test "the way back counts too" {
  moves = solve(game_of("0~M 0/2 0 1 0C", last_flood: 2)) else panic("there's a way")
  expect moves.map(move => move.tide) == [:rise, :fall]
  expect moves.map(move => move.tile) == [2, 2]
}

test "the mother is sent to stop a log that would plug the way" {
  rows = """
    0~M 0   0  0 1 0C
    0~  0o> 0^ 4 4 4
    """
  expect hint(game_of(rows, last_flood: 2)) == :change(Move { tile: 2, tide: :rise })
}

test "a calf behind a tree is a dead end" { expect hint(game_of("0~M 0T 0C")) == :dead_end }
