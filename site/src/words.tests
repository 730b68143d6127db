import ./rules/helpers { game_of }

test "each obstacle is named" {
  water = game_of("0~M 0T 0o 0/2 0C 2 1 4", level: 2).water
  expect [1, 2, 3, 4, 5, 6, 7].map(tile => obstacle(water, tile)) == [
    "A tree is in the way.",
    "A log is in the way.",
    "That branch closes the way until the water there is down to 1.",
    "There's no way through to that water.",
    "That ground is dry. It takes level 3 to cover it.",
    "That hollow is dry, because the river can't get into it.",
    "That ground never floods.",
  ]
}
