test "a chart gives each tile its ground and its marks" {
  chart = read("2T 1o>/3 1C\n0~M 0~ 0~<", 3)
  expect chart.forest.grid == Grid { width: 3, size: 6 }
  expect chart.forest.tiles[0] == Tile { ground: 2, has_tree: true }
  expect chart.forest.tiles[1] == Tile { ground: 1, branch: 3, current: :east }
  expect chart.forest.tiles[5] == Tile { ground: 0, is_channel: true, current: :west }
  expect (chart.logs, chart.mother, chart.calf) == ([1], 3, 2)
}

expect read("", 3) fails ChartError.not_a_rectangle
expect read("0~M 1C\n1", 3) fails ChartError.not_a_rectangle
expect read("0~M 1", 3) fails ChartError.needs_one_of_each_dolphin
expect read("0~M 1C 1C", 3) fails ChartError.needs_one_of_each_dolphin
expect read("0M 1C", 3) fails ChartError.no_river

test "a word that makes no sense is refused" {
  word = each("x", "1x", "1~", "1/2", "1/", "/3", "12", "é")
  expect read("0~M 1C {word}", 3) fails ChartError.bad_word(_)
}
