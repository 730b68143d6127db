const six = Grid { width: 3, size: 6 }

test "a dead end is reached, and what lies beyond it isn't" {
  passages: List<Passage> = [:source, :dead_end, :open, :open, :closed, :open]
  expect reached(six, passages) == [true, true, false, true, false, false]
}

test "a way goes round what's closed" {
  passages: List<Passage> = [:source, :closed, :open, :open, :open, :open]
  expect ways(six, passages) == [0, none, 5, 0, 3, 4]
}

test "nothing is reached without a source" {
  expect not reached(six, List.filled(6, Passage.open)).has(true)
}
