import ./helpers { copy_of }

expect [7, 8, 9, 10, 50].map(changes => stars(changes, 7)) == [3, 2, 2, 1, 1]

test "only a better score replaces the one that's there" {
  var scores = Scores {}
  for changes in [9, 7, 8] { scores.record("The Dam", changes) }
  expect scores.fewest.get("The Dam") == 7
}

test "a made forest's best leaves out other forests, and other designs of its own" {
  (dam, creek) = (copy_of("The Dam"), copy_of("Driftwood"))
  wins = [("a", dam, 9), ("a", dam, 8), ("a", dam, 11), ("b", dam, 7), ("a", creek, 4)].map(
    ((forest_key, design, changes)) => Win { forest_key, design, changes }
  )
  expect best_of(wins, "a", dam) == 8 and best_of(wins, "b", creek) is none
}

test "a win is saved with its forest's key under the name that it has always had" {
  win = Win { forest_key: "a", design: copy_of("The Dam"), changes: 7 }
  saved = `{"forest":"a","design":` + json.encode(win.design) + `,"changes":7}`
  expect json.encode(win) == saved and json.try_decode<Win>(saved) == win
}
