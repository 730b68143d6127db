// What the page says about the game.
import ./rules/flood { Flood }
import ./rules/game { Game, Refusal, Tide }

pub fn goal(attempt: Game) -> Text {
  if attempt.is_won() { return "Mother and calf are home." }
  if attempt.have_met() {
    "Together again! Now swim back to the main channel."
  } else {
    "Swim to your calf."
  }
}

pub table refusal(reason: Refusal, tide: Tide) -> Text {
  :no_such_level         | :rise => "The river is as high as it goes."
  :no_such_level         | :fall => "The river is as low as it goes."
  :aground(:mother)      | _     => "That would strand you. Swim to deeper water first."
  :aground(:calf)        | _     => "That would strand the calf. Its water would drain away."
  :under_branch(:mother) | _     => "That would trap you under the branch. Swim clear first."
  :under_branch(:calf)   | _     => "That would trap the calf under its branch. Fetch it first."
}

// Why the mother can't swim to a tile.
pub fn obstacle(water: Flood, tile: Int) -> Text {
  spot = water.forest.tiles[tile]
  if spot.has_tree { return "A tree is in the way." }
  if water.logs.has(tile) { return "A log is in the way." }
  if spot.ground >= water.forest.highest_level { return "That ground never floods." }
  if not water.is_wet(tile) {
    if spot.ground < water.level {
      return "That hollow is dry, because the river can't get into it."
    }

    return "That ground is dry. It takes level {spot.ground + 1} to cover it."
  }

  if spot.branch is some(branch) and not spot.has_headroom(water.surfaces[tile]) {
    return "That branch closes the way until the water there is down to {branch - 1}."
  }

  "There's no way through to that water."
}
