import ../puzzles/all { puzzles }
import ./design { Brush }
import ./grid { Direction }
import ./helpers { Survey, at, copy_of, design_of, follow_hints, swim_to, tangle, two_logs }

test "untouched copies of the twelve have their pars" {
  expect puzzles.map(puzzle => judge(puzzle.design()).as_par() else 0)
    == [2, 4, 4, 4, 7, 1, 5, 7, 6, 8, 9, 12]
}

test "a lower bank, a higher start and a lower flood each change the verdict" {
  var bank = copy_of("Over the Bank"), parched = copy_of("Over the Bank")
  bank.paint(at(bank, 6, 5), :ground(:land(1)))
  expect judge(bank) == :par(1)
  bank.set_levels(3, 2)
  expect judge(bank) == :swimming_wins
  parched.set_levels(2, 1)
  expect judge(parched) == :stranded(:calf) and not parched.water().is_wet(at(parched, 8, 3))
}

test "The Dam can't be won without its log" {
  var dam = copy_of("The Dam")
  dam.paint(at(dam, 6, 6), :thing(:nothing))
  expect judge(dam) == :no_way
  dam.paint(at(dam, 6, 6), :thing(:log))
  expect judge(dam) == :par(7)
}

test "two arrows that face each other are a ring, and those that lead into it aren't part of it" {
  var creek = copy_of("Driftwood")
  creek.paint(at(creek, 10, 5), :current(:north))
  expect judge(creek) is :ring(tile) and [at(creek, 10, 4), at(creek, 10, 5)].has(tile)
  creek.paint(at(creek, 10, 5), :current(:east))
  expect judge(creek) == :par(4)
}

test "a fourth log leaves The Great Flood's par as it was" {
  var flood = copy_of("The Great Flood")
  flood.paint(at(flood, 10, 2), :thing(:log))
  expect judge(flood) == :par(12)
}

test "the verdict is the first fault of several" {
  var design = design_of("0~ 3M 3C 4> 4<")
  design.paint(0, :ground(:land(0)))
  expect judge(design) == :no_channel
  design.paint(0, :ground(:channel))
  expect judge(design) is :ring(3 | 4)
  design.paint(3, :current(none))
  expect judge(design) == :stranded(:mother)
  design.paint(1, :ground(:land(0)))
  expect judge(design) == :stranded(:calf)
  design.paint(2, :ground(:land(0)))
  expect judge(design) == :swimming_wins
}

expect judge(design_of("0~M 0C/2", level: 2)) == :stranded(:calf)

test "a forest with too many ways to leave its logs is too tangled to check" {
  set_time_limit(120s)
  expect judge(tangle()) == :too_tangled
}

test "the hints send the mother round her calf, and it's a dead end to collect it first" {
  design = two_logs()
  var attempt = design.start() else panic("nobody is stranded")
  expect judge(design) == :par(1) and follow_hints(attempt) == 1
  expect solver.hint(attempt) == :change(solver.Move { tile: at(design, 3, 6), tide: :rise })
  expect attempt.route_to(at(design, 3, 6)) is some(route)
    and route.size == 10
    and not route.has(attempt.calf)
  swim_to(edit attempt, at(design, 3, 3))
  expect solver.hint(attempt) == :dead_end
}

type Column = Int where 1 <= it <= 4
type Row = Int where 1 <= it <= 7

// Most forests that are drawn at random can't be won, so this spoils one that can.
test "after any edits, a par is the fewest changes that win, and the hints win in it" (
  edits: [(Column, Row, Brush); 3],
  is_deeper: Bool,
) {
  set_time_limit(120s)
  var design = two_logs()
  if is_deeper { design.set_levels(3, 1) }
  for (column, row, brush) in edits {
    design.paint(at(design, column, row), brush) catch _ { continue }
  }

  told = judge(design)
  if told is :no_channel | :ring(_) | :stranded(_) { return }
  start = design.start() else panic("nobody is stranded")
  expect told == match Survey(start).changes_left(start) {
    none => :no_way
    some(0) => :swimming_wins
    some(fewest) => :par(fewest)
  }

  if told is :par(changes) { expect follow_hints(start) == changes }
}

test "the tile that's marked is one that its arrows lead back to" (arrows: [Direction?; 12]) {
  var design = design_of("0~M 0C")
  for place, arrow in arrows {
    design.paint(at(design, place % 4 + 1, place / 4 + 1), :current(arrow))
  }

  land = design.chart().forest
  marked = drift.find_ring(land) else return
  var tile = marked, passed = Set<Int>()
  while not passed.has(tile) {
    passed.add(tile)
    way = land.tiles[tile].current else panic("a ring has no gap")
    tile = land.grid.step(tile, way) else panic("a ring has no end")
  }

  expect tile == marked
}
