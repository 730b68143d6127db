import ./helpers { game_of }

test "a forecast follows only the logs that would move, and stops them at the mother" {
  attempt = game_of("0~C 1o> 1> 0> 0M 0o", last_flood: 2)
  expect forecast(attempt, :rise) == Forecast { trails: [[1, 2, 3]] }
  expect forecast(attempt, :fall) == Forecast {}
}

test "a change that would be refused moves no logs" {
  attempt = game_of("0~M 0o>/2 0 1C", level: 2)
  expect forecast(attempt, :fall) == Forecast { stranded: [:calf] }
}
