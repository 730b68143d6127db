import ./helpers { game_of }

test "a forecast follows only the logs that would move, and stops them at the mother" {
  attempt = game_of("0~C 1o> 1> 0> 0M 0o", last_flood: 2)
  expect forecast(attempt, :rise) == Forecast { trails: [[1, 2, 3]] }
  expect forecast(attempt, :fall) == Forecast {}
}

test "a change that would be refused moves no logs" {
  attempt = game_of("0~M 0o>/2 0 1C", level: 2)
  expect forecast(attempt, :fall) == Forecast { stranded: [:calf] }
}

test "a forecast marks both dolphins if both would be stranded" {
  expect forecast(game_of("0~ 1M 1C", level: 2), :fall) == Forecast { stranded: [:mother, :calf] }
}

test "a trail has each tile once, though its log waits on the way" {
  expect forecast(game_of("0~MC 0o> 0o> 0> 0> 0"), :rise).trails == [[1, 2, 3, 4], [2, 3, 4, 5]]
}
