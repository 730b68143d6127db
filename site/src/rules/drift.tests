import ./helpers { at_level, flood_of }

fn logs_at(level: Int, rows: Str, dolphins: [Int] = []) -> List<Int> {
  settled(at_level(flood_of(rows), level), dolphins).logs
}

test "a log follows the current round a bend, and stops in still water" {
  water = flood_of("0~MC 0o> 0v\n0~ 0 0<")
  expect course(water, []) == [[1], [2], [5], [4]]
}

test "a log waits at a bank until the water covers it" {
  expect logs_at(1, "0~MC 0o> 0> 1> 0") == [2]
  expect logs_at(2, "0~MC 0o> 0> 1> 0") == [4]
}

test "a log passes under a branch only at low water" {
  expect logs_at(1, "0~MC 0o> 0>/2 0") == [3]
  expect logs_at(2, "0~MC 0o> 0>/2 0") == [1]
}

test "a log that's held under a branch stays there, however high the river is" {
  expect logs_at(each(2, 3, 5), "0~MC 0o>/2 0") == [1]
}

test "a log stops at a tree, at a dolphin and at the forest's edge" {
  expect logs_at(1, "0~MC 0o> 0> 0T") == [2]
  expect logs_at(1, "0~MC 0o> 0> 0> 0", dolphins: [4]) == [3]
  expect logs_at(1, "0~MC 0o> 0>\n0~ 0 0") == [2]
}

test "logs queue behind each other" { expect logs_at(1, "0~MC 0o> 0o> 0> 0> 0") == [4, 5] }

test "where two currents merge, the log that began further north goes first, or else further west" {
  expect logs_at(1, "0~MC 0ov 0\n0o> 0> 0") == [5, 4]
  expect logs_at(1, "0~MC 0 0\n0o> 0^ 0o<") == [1, 4]
}

test "a log keeps its turn, though it has drifted south of the other" {
  rows = """
    0~MC 0ov 0  0  0
    0    0v  0v 0< 0o<
    0    0>  0v 0  0
    0    0   0  0  0
    """
  expect logs_at(1, rows) == [17, 12]
}

test "a log that reaches the merge sooner goes first, whoever's turn comes first" {
  rows = """
    0~MC 0ov 0  0
    0    0v  0v 0o<
    0    0>  0v 0
    0    0   0  0
    """
  expect logs_at(1, rows) == [10, 14]
}

test "a log follows one that has had its turn at once, and waits a round for one that hasn't" {
  expect course(flood_of("0~MC 0 0o< 0o<"), []) == [[2, 3], [1, 2]]
  expect course(flood_of("0~MC 0o> 0o> 0"), []) == [[1, 2], [1, 3], [2, 3]]
}

test "a pool has no current" {
  pool = at_level(at_level(flood_of("0~MC 2 0o> 0"), 3), 2)
  expect pool.is_pool(2) and settled(pool, []).logs == [2]
}

test "a long queue gets to the end of a current that winds over the whole forest" {
  rows = """
    0~MCo> 0o> 0o> 0ov
    0v     0<  0<  0<
    0>     0>  0>  0
    """
  expect logs_at(1, rows) == [8, 9, 10, 11]
}

test "a ring of current doesn't keep a log going forever" {
  expect course(flood_of("0~MC 0o> 0v\n0~ 0^ 0<"), []).size == 7
}
