import ../puzzles/all { puzzles }
import ./reel { Reel }

test "a design is pictured just as its game begins" {
  puzzle = puzzles[each(0..puzzles.size)]
  expect Frame.of(puzzle.design(), 1.0) == Reel(puzzle.start()).frame()
}
