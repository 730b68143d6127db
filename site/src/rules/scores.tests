expect [7, 8, 9, 10, 50].map(changes => stars(changes, 7)) == [3, 2, 2, 1, 1]

test "only a better score replaces the one that's there" {
  var scores = Scores {}
  for changes in [9, 7, 8] { scores.record("The Dam", changes) }
  expect scores.fewest.get("The Dam") == 7
}
