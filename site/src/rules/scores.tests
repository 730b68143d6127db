import ./helpers { copy_of }

expect [7, 8, 9, 10, 50].map(changes => stars(changes, 7)) == [3, 2, 2, 1, 1]

test "only a better score replaces the one that's there" {
  var scores = Scores {}
  for changes in [9, 7, 8] { scores.record("The Dam", changes) }
  expect scores.fewest.get("The Dam") == 7
}

test "a made forest's best leaves out other forests, and other designs of its own" {
  (dam, creek) = (copy_of("The Dam"), copy_of("Driftwood"))
  wins = [("a", dam, 9), ("a", dam, 8), ("a", dam, 11), ("b", dam, 7), ("a", creek, 4)].map(
    ((forest, design, changes)) => Win { forest, design, changes }
  )
  expect best_of(wins, "a", dam) == 8 and best_of(wins, "b", creek) is none
}
