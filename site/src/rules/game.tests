import ./helpers { game_of }

test "the mother crosses a bank at high water, and brings the calf home" {
  var game = game_of("0~M 1 0C", last_flood: 2)
  expect game.route_to(2) is none and not game.swim(1)
  _ = game.change(:rise)
  expect game.route_to(2) == some([1, 2])
  expect game.swim(1) and game.swim(2) and game.have_met() and not game.is_won()
  expect game.swim(1) and game.swim(0) and game.is_won()
  expect (game.calf, game.changes) == (0, 1)
}

test "a route takes the shorter way round, and there's none to a tile that she can't be on" {
  game = game_of("0~ 0M 0 0\n0 0o 0T 0\n0 0C 0 0")
  expect game.route_to(9) == some([0, 4, 8, 9]) and game.route_to(11) == some([2, 3, 7, 11])
  expect game.route_to(1) == some([])
  expect game.route_to(each(5, 6)) is none
}

test "a route goes round the waiting calf, unless it's the goal or there's no other way" {
  open = game_of("0~M 0C 0\n0 0 0")
  expect open.route_to(2) == some([3, 4, 5, 2]) and open.route_to(1) == some([1])
  expect game_of("0~M 0C 0\n0 0T 0").route_to(2) == some([1, 2])
}

test "she passes under a branch only at low water" {
  var game = game_of("0~M 0/2 0C", level: 2)
  expect swimming_range(game.water, 0) == [true, false, false]
  _ = game.change(:fall)
  expect swimming_range(game.water, 0) == [true, true, true]
}

test "she can't jump a tile, or swim through a log or a tree" {
  var game = game_of("0~M 0o 0C\n0T 0 0")
  expect not game.swim(each(-1, 0, 1, 2, 3, 4, 6))
}

test "the river has a highest and a lowest level" {
  var low = game_of("0~M 0C"), high = game_of("0~M 0C", level: 4)
  expect low.change(:fall) fails Refusal.no_such_level
  expect high.change(:rise) fails Refusal.no_such_level
}

test "a fall that would leave either dolphin aground is refused" {
  var mother_on_bank = game_of("0~C 1M", level: 2), calf_on_bank = game_of("0~M 1C", level: 2)
  expect mother_on_bank.change(:fall) fails Refusal.aground(:mother)
  expect calf_on_bank.change(:fall) fails Refusal.aground(:calf)
}

test "a rise that would hold either dolphin under a branch is refused" {
  var mother_below = game_of("0~C 0M/2"), calf_below = game_of("0~M 0C/2")
  expect mother_below.change(:rise) fails Refusal.under_branch(:mother)
  expect calf_below.change(:rise) fails Refusal.under_branch(:calf)
}

test "a dam keeps the calf afloat while the river falls" {
  var game = game_of("0~M 1o 1C", level: 2)
  _ = game.change(:fall)
  expect game.water.surfaces == [1, 1, 2]
}

test "a falling log comes down where it is, and doesn't drift first" {
  var game = game_of("0~M 1o> 0 0C", level: 2)
  _ = game.change(:fall)
  expect game.water.logs == [1]
}

test "either dolphin stops a drifting log" {
  var game = game_of("0~ 0o> 0> 0M> 0\n0~ 0o> 0C> 0> 0")
  expect game.change(:rise) == [[1, 6], [2, 6]]
  expect game.water.logs == [2, 6]
}

test "a forest starts with its pools full, and dry where the last flood didn't reach" {
  game = game_of("0~M 2 0C 3 0", last_flood: 3)
  expect (game.water.level, game.water.surfaces, game.changes) == (1, [1, 2, 2, 3, 0], 0)
}

test "a forest can't start at a level that it doesn't have, or above its last flood" {
  (last_flood, level) = each((4, 1), (3, 0), (2, 3))
  expect Game.start(chart.read("0~M 0C", 3), last_flood, level) is none
}

test "it takes both dolphins and the main channel to win" {
  var game = game_of("0~M 0~C 0")
  expect not game.is_won()
  expect game.swim(1) and game.is_won()
  expect not game_of("0~ 0MC").is_won()
}

test "a forest can't start with a dolphin on dry ground" {
  expect Game.start(chart.read("0~M 1C", 3), 1, 1) is none
}
