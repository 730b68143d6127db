// A forest that's ready to play, whoever made it.
import ./picture/hour { Hour }
import ./puzzles/all { puzzles }
import ./rules/design { Design }
import ./rules/game { Game }
import ./rules/made { Made }
import ./words

// One of the twelve, one of My forests as it was when it was opened, or a forest that's only in a
// link.
pub type Origin = given(index: Int) | mine(key: Text, Design) | link(Made)

// Its name and advice are left out, since they can change while an attempt is under way.
pub data Venue { origin: Origin, par: Int, hour: Hour, start: Game }

pub fn Venue.given(index: Int) -> Venue {
  puzzle = puzzles[index]
  Venue { origin: :given(index), par: puzzle.par, hour: puzzle.hour, start: puzzle.start() }
}

pub fn Venue.made(forest: Made, par: Int, key: Text? = none) -> Venue {
  // The advice has no part in the game.
  claim result.start == forest.design.start() and result.par == par

  Venue {
    origin: if key is some(saved) { :mine(saved, forest.design) } else { :link(forest) },
    par,
    hour: :morning,
    start: forest.design.start() else panic("a forest that has a par strands nobody"),
  }
}

// What the page says above a forest that's being played.
pub data Caption { name: Text, advice: Text }

pub fn Caption.given(index: Int) -> Caption {
  Caption { name: puzzles[index].name, advice: puzzles[index].advice }
}

pub fn Caption.made(forest: Made) -> Caption {
  // The advice is passed on as it is.
  claim result.advice == (forest.advice else words.usual_advice)

  Caption { name: forest.name, advice: forest.advice else words.usual_advice }
}
