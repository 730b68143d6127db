import ../puzzles/all { puzzles }
import ./helpers { at, copy_of }

test "a copy of one of the twelve has its size, its chart and its levels" {
  puzzle = puzzles[each(0..puzzles.size)]
  expect puzzle.design().chart() == chart.read(puzzle.chart, puzzle.highest_level)
  expect puzzle.design().level == puzzle.level
}

test "the ground and a branch stay two apart, whichever is moved" {
  var boughs = copy_of("Under the Boughs")
  tile = at(boughs, 4, 6)
  expect boughs.paint(tile, :ground(:land(1))) fails Breach.branch_too_low(2, 1)
  expect boughs == copy_of("Under the Boughs")
  boughs.paint(tile, :branch(3))
  boughs.paint(tile, :ground(:land(1)))
  expect boughs.paint(tile, :branch(2)) fails Breach.branch_too_low(2, 1)
  expect boughs.cells[tile] == Cell { ground: :land(1), branch: 3 }
}

test "nothing takes a dolphin's place, though the ground can change under her" {
  var boughs = copy_of("Under the Boughs")
  (calf, mother) = (at(boughs, 9, 2), at(boughs, 8, 8))
  expect boughs.paint(calf, :thing(each(:nothing, :tree, :log, :mother))) fails Breach.removes(
    :calf
  )
  expect boughs.paint(mother, :thing(:calf)) fails Breach.removes(:mother)
  boughs.paint(calf, :thing(:calf))
  expect boughs == copy_of("Under the Boughs")
  boughs.paint(calf, :ground(:land(4)))
  expect boughs.cells[calf] == Cell { ground: :land(4), thing: :calf }
}

test "a dolphin leaves her old tile, and takes the place of a tree" {
  var boughs = copy_of("Under the Boughs")
  boughs.paint(0, :thing(:mother))
  expect boughs.chart().mother == 0 and not boughs.chart().forest.tiles[0].has_tree
  expect boughs.cells[at(boughs, 8, 8)] == Cell { ground: :channel }
}

test "a fourth log takes its turn by where it lies, and a fifth is refused" {
  var flood = copy_of("The Great Flood")
  for _ in 0..2 { flood.paint(at(flood, 10, 2), :thing(:log)) }
  expect flood.chart().logs == [at(flood, 7, 2), at(flood, 10, 2), at(flood, 3, 3), at(flood, 8, 6)]
  expect flood.paint(at(flood, 11, 2), :thing(:log)) fails Breach.too_many_logs
}

test "the river can't start above its highest level, whichever is moved" {
  var boughs = copy_of("Under the Boughs")
  expect boughs.set_levels(3, 4) fails Breach.starts_too_high(4, 3)
  expect boughs.set_levels(2, 3) fails Breach.starts_too_high(3, 2)
  boughs.set_levels(4, 4)
  expect (boughs.highest_level, boughs.level) == (4, 4)
}

test "a saved design reads back, unless it has been made to break the limits" {
  text = json.encode(copy_of("The Great Flood"))
  expect json.try_decode<Design>(text) == copy_of("The Great Flood")
  (part, damaged) = each(
    (`"mother"`, `"calf"`),
    (`"tree"`, `"log"`),
    (`"branch":3`, `"branch":2`),
    (`"highest_level":4`, `"highest_level":5`),
    (`"large"`, `"small"`),
  )
  expect text.contains(part) and json.try_decode<Design>(text.replace(part, damaged)) is none
}
