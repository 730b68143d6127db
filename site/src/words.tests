import ./rules/helpers { at_level, flood_of, game_of }

test "each obstacle is named" {
  water = game_of("0~M 0T 0o 0/2 0C 2 1 4", level: 2).water
  expect [1, 2, 3, 4, 5, 6, 7].map(tile => obstacle(water, tile)) == [
    "A tree is in the way.",
    "A log is in the way.",
    "That branch closes the way until the water there is down to 1.",
    "There's no way through to that water.",
    "That ground is dry. Water at level 3 would cover it.",
    "That hollow is dry, because the river can't get into it.",
    "That ground never floods.",
  ]
}

type Ground = Int where 0 <= it <= 5
type Level = Int where 1 <= it <= 5

// The answers come from raising the river and looking.
test "what's said of dry ground comes true as the river rises" (
  grounds: [Ground; 6],
  last_flood: Level,
  level: Level,
) {
  heights = grounds.map(ground => "{ground}")
  rows = "0~M 0C {heights[..2].join(" ")}\n{heights[2..].join(" ")}"
  water = at_level(at_level(flood_of(rows), last_flood), level)
  for tile, spot in water.forest.tiles {
    if water.is_wet(tile) { continue }
    covered_at = [1, 2, 3, 4, 5].first_where(to => at_level(water, to).is_wet(tile))
    expect obstacle(water, tile) == match covered_at {
      none if spot.ground == 5 => "That ground never floods."
      some(to) if spot.ground >= level => "That ground is dry. Water at level {to} would cover it."
      else => "That hollow is dry, because the river can't get into it."
    }
  }
}

test "a survey gives the ground, the water, the branch and the log" {
  water = game_of("0~M 0C 0o/2 1o> 2o 1 3T", level: 2, last_flood: 4).water
  expect [0, 2, 3, 4, 5, 6].map(tile => survey(water, tile)) == [
    "The main channel.",
    "River, over ground of height 0. The branch closes at level 2. The log is caught.",
    "River, over ground of height 1. The current runs east. The log is afloat.",
    "Dry ground of height 2. The log can hold water up to level 3.",
    "A pool at level 3, over ground of height 1.",
    "Dry ground of height 3. Only water gets past the tree.",
  ]
}

test "a refusal under a branch names the right dolphin" {
  expect refusal(:under_branch(:mother), :rise).contains("trap you")
  expect refusal(:under_branch(:calf), :rise).contains("trap the calf")
}

test "a hint names the change that the solver chose" {
  (rise, fall) = (solver.Move { tile: 3, tide: :rise }, solver.Move { tile: 3, tide: :fall })
  expect hint(:change(rise), 0) == "Swim to the ring, and then raise the river."
  expect hint(:change(fall), 0) == "Swim to the ring, and then lower the river."
  expect hint(:change(fall), 3) == "Stay here, and lower the river."
  expect hint(:swim_home(0), 3) == "The way is open. Swim to the ring."
}

expect hint(:cannot_tell, 0) == "It's too tangled to tell from here. Undo a change or two."
