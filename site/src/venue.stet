// A forest that's ready to play, whoever made it.
import ./picture/hour { Hour }
import ./puzzles/all { puzzles }
import ./rules/design { Design }
import ./rules/game { Game }
import ./rules/made { Made }
import ./words

// One of the twelve, one of My forests as it was when it was opened, or a forest that's only in a
// link.
pub type Origin = given(index: Int) | mine(key: Text, Design) | link(Made)

pub data Venue { origin: Origin, name: Text, advice: Text, par: Int, hour: Hour, start: Game }

pub fn Venue.given(index: Int) -> Venue {
  puzzle = puzzles[index]
  Venue {
    origin: :given(index),
    name: puzzle.name,
    advice: puzzle.advice,
    par: puzzle.par,
    hour: puzzle.hour,
    start: puzzle.start(),
  }
}

pub fn Venue.made(forest: Made, par: Int, key: Text? = none) -> Venue {
  // The advice is passed on as it is, and has no part in the game.
  claim result.advice == (forest.advice else words.usual_advice)
  claim result.start == forest.design.start() and result.par == par

  Venue {
    origin: if key is some(saved) { :mine(saved, forest.design) } else { :link(forest) },
    name: forest.name,
    advice: forest.advice else words.usual_advice,
    par,
    hour: :morning,
    start: forest.design.start() else panic("a forest that has a par strands nobody"),
  }
}
