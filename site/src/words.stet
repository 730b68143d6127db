// What the page says about the game.
import ./rules/design { Breach, Brush, Design, most_logs }
import ./rules/flood { Flood }
import ./rules/forest { Height }
import ./rules/game { Game, Refusal, Tide }
import ./rules/solver { Hint }
import ./rules/verdict { Verdict }

// For a made forest that has no advice of its own.
pub const usual_advice = "Reach your calf, and bring it back to the main channel."

pub fn goal(attempt: Game) -> Text {
  if attempt.is_won() { return "Mother and calf are home." }
  if attempt.have_met() {
    "Together again! Now swim back to the main channel."
  } else {
    "Swim to your calf."
  }
}

pub table refusal(reason: Refusal, tide: Tide) -> Text {
  :no_such_level         | :rise => "The river is as high as it goes."
  :no_such_level         | :fall => "The river is as low as it goes."
  :aground(:mother)      | _     => "That would strand you. Swim to deeper water first."
  :aground(:calf)        | _     => "That would strand the calf. Its water would drain away."
  :under_branch(:mother) | _     => "That would trap you under the branch. Swim clear first."
  :under_branch(:calf)   | _     => "That would trap the calf under its branch. Fetch it first."
}

// Collecting the calf too soon can lose a made forest, with no change yet to undo.
pub fn hint(found: Hint, mother: Int, has_changed: Bool = true) -> Text {
  way_back = if has_changed {
    "Undo a change or two."
  } else {
    "Restart, and leave the calf waiting."
  }

  match found {
    :fetch_calf => "The way is open. Swim to your calf."
    :swim_home(_) => "The way is open. Swim to the ring."
    :dead_end => "There's no way to win from here. {way_back}"
    :cannot_tell => "It's too tangled to tell from here. {way_back}"
    :change(move) => {
      verb = if move.tide == :rise { "raise" } else { "lower" }
      if move.tile == mother {
        "Stay here, and {verb} the river."
      } else {
        "Swim to the ring, and then {verb} the river."
      }
    }
  }
}

pub fn win_summary(changes: Int, par: Int) -> Text {
  spent = changes.with_noun("change", "changes")
  if changes <= par {
    "{spent}. It can't be done in fewer."
  } else {
    "{spent}. It can be done in {par}."
  }
}

// What the maker makes of a forest.
pub fn verdict(told: Verdict, design: Design) -> Text {
  match told {
    :par(changes) => "Par {changes}"
    :no_channel => "There's no main channel."
    :ring(tile) => {
      grid = design.extent.grid()
      "Arrows run in a ring, at column {grid.column(tile) + 1}, row {grid.row(tile) + 1}."
    }
    :stranded(who) => "The {who.name} would start stranded."
    :swimming_wins => "Swimming alone wins."
    :no_way => "There's no way to win."
    :too_tangled => "It's too tangled to check."
  }
}

pub fn breach(reason: Breach) -> Text {
  match reason {
    :branch_too_low(branch, ground) => "A branch at {branch} would be too close to ground of height {ground}. It has to be at least two above."
    :too_many_logs => "A forest has at most {most_logs} logs. Take one away first."
    :removes(who) => "That would remove the {who.name}. Put the {who.name} on another tile first."
    :starts_too_high(level, highest) =>
      "The river can't start at {level} if its highest level is {highest}."
  }
}

pub fn brush(chosen: Brush) -> Text {
  match chosen {
    :ground(:channel) => "Main channel"
    :ground(:land(height)) => "Ground of height {height}"
    :branch(none) => "No branch"
    :branch(some(height)) => "Branch at {height}"
    :current(none) => "No current"
    :current(some(direction)) => "Current to the {direction.name}"
    :thing(:nothing) => "Nothing on it"
    :thing(:tree) => "Tree"
    :thing(:log) => "Log"
    :thing(:mother) => "Mother"
    :thing(:calf) => "Calf"
  }
}

// What the tile that's being edited is like.
pub fn cell(design: Design, tile: Int) -> Text {
  thing = design.cells[tile].thing
  look(design.water(), tile)
    + (if thing is :mother | :calf { " The {thing.name} is here." } else { "" })
}

// Why the mother can't swim to a tile.
pub fn obstacle(water: Flood, tile: Int) -> Text {
  // Water is promised only at a level that the river has, and at which it gets to the tile. Every
  // level of any river is a Height.
  claim every level: Height {
    if result == "That ground is dry. Water at level {level} would cover it." {
      level <= water.forest.highest_level and flood.is_connected(water.forest, level, tile)
    }
  }

  // Bare, dry ground that the river never gets to is said to be so.
  spec ground = water.forest.tiles[tile].ground
  claim if not (water.is_wet(tile) or water.forest.tiles[tile].has_tree or water.logs.has(tile))
      and not flood.is_connected(water.forest, water.forest.highest_level, tile) {
    result
      == if ground >= water.forest.highest_level {
        "That ground never floods."
      } else {
        "That hollow is dry, because the river can't get into it."
      }
  }

  spot = water.forest.tiles[tile]
  if spot.has_tree { return "A tree is in the way." }
  if water.logs.has(tile) { return "A log is in the way." }
  if spot.ground >= water.forest.highest_level { return "That ground never floods." }
  if not water.is_wet(tile) {
    if spot.ground >= water.level and flood.lowest_level_over(water.forest, tile) is some(level) {
      return "That ground is dry. Water at level {level} would cover it."
    }

    return "That hollow is dry, because the river can't get into it."
  }

  if spot.branch is some(branch) and not spot.has_headroom(water.surfaces[tile]) {
    return "That branch closes the way until the water there is down to {branch - 1}."
  }

  "There's no way through to that water."
}

// What a tile is like, for someone who's pointing at it.
pub fn survey(water: Flood, tile: Int) -> Text {
  spot = water.forest.tiles[tile]
  var facts: List<Text> = [
    if spot.is_channel {
      "The main channel."
    } else if water.is_river[tile] {
      "River, over ground of height {spot.ground}."
    } else if water.is_pool(tile) {
      "A pool at level {water.surfaces[tile]}, over ground of height {spot.ground}."
    } else {
      "Dry ground of height {spot.ground}."
    },
  ]

  if spot.has_tree { facts.push("Only water gets past the tree.") }
  if spot.branch is some(branch) { facts.push("The branch closes at level {branch}.") }
  if spot.current is some(direction) { facts.push("The current runs {direction.name}.") }
  if water.logs.has(tile) { facts.push(log_state(water, tile)) }
  facts.join(" ")
}

// The same for the keyboard. It says where too, since a screen reader can't show the outline.
pub fn look(water: Flood, tile: Int) -> Text {
  grid = water.forest.grid
  "Column {grid.column(tile) + 1}, row {grid.row(tile) + 1}. {survey(water, tile)}"
}

fn log_state(water: Flood, tile: Int) -> Text {
  spot = water.forest.tiles[tile]
  if not water.is_wet(tile) {
    return "The log can hold water up to level {spot.ground + 1}."
  }

  if spot.has_headroom(water.surfaces[tile]) { "The log is afloat." } else { "The log is caught." }
}

// Stands in for the canvas, for someone who can't see it.
pub fn picture(attempt: Game) -> Text {
  grid = attempt.water.forest.grid
  places = [attempt.mother, attempt.calf].map(
    tile => "column {grid.column(tile) + 1}, row {grid.row(tile) + 1}"
  )
  calf = if attempt.have_met() { "with her" } else { "at {places[1]}" }
  "The forest. The mother is at {places[0]}, and the calf is {calf}."
}
