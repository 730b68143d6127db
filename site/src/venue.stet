// A forest that's ready to play, whoever made it.
import ./picture/hour { Hour }
import ./puzzles/all { puzzles }
import ./rules/game { Game }
import ./rules/made { Made }

// One of the twelve, or a forest that has come in a link.
pub type Origin = given(index: Int) | link(Made)

pub data Venue { origin: Origin, name: Text, advice: Text, par: Int, hour: Hour, start: Game }

pub fn Venue.given(index: Int) -> Venue {
  puzzle = puzzles[index]
  Venue {
    origin: :given(index),
    name: puzzle.name,
    advice: puzzle.advice,
    par: puzzle.par,
    hour: puzzle.hour,
    start: puzzle.start(),
  }
}

pub fn Venue.made(forest: Made, par: Int) -> Venue {
  Venue {
    origin: :link(forest),
    name: forest.name,
    advice: "Reach your calf, and bring it back to the main channel.",
    par,
    hour: :morning,
    start: forest.design.start() else panic("a forest that has a par strands nobody"),
  }
}
