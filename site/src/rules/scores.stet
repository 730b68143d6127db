// The best score in each forest, and the stars that it earns.
import json { Json }
import ./design { Design }

pub const most_stars = 3

// A win within this many changes of par still earns two stars.
pub const near_miss = 2

pub fn stars(changes: Int, par: Int) -> Int {
  claim 1 <= result <= most_stars and (result == most_stars) == (changes <= par)
  claim (result == 1) == (changes > par + 2)

  if changes <= par { most_stars } else if changes <= par + near_miss { 2 } else { 1 }
}

// The fewest changes in which each forest has been won, by its name.
pub data Scores { fewest: Map<Text, Size> = Map() }
pub Scores is Json

pub fn Scores.record(edit self, name: Str, changes: Size) {
  claim @fewest.get(name) == min(changes, (old @fewest).get(name) else changes)

  // No score is ever lost or made worse.
  claim every other, before in old @fewest { @fewest.get(other) is some(now) and now <= before }

  // Nor does a win in one forest count in another.
  claim every other, now in @fewest { other == name or (old @fewest).get(other) == now }

  @fewest[name] = min(changes, @fewest.get(name) else changes)
}

// A win in one of My forests, which had this design at the time.
pub data Win { forest_key: Text, design: Design, changes: Size }

// The wins that have been saved call it this.
pub Win is Json { forest_key as "forest" }

pub fn best_of(wins: [Win], forest_key: Str, design: Design) -> Int? {
  // Only a win in this very forest counts, with the tiles and levels that it has now.
  claim if result is some(best) {
    any win in wins {
      win.forest_key == forest_key and win.design == design and win.changes == best
    }
  }

  claim every win in wins {
    if win.forest_key == forest_key and win.design == design {
      result is some(best) and best <= win.changes
    }
  }

  var best: Int? = none
  for win in wins {
    if win.forest_key == forest_key and win.design == design {
      best = min(win.changes, best else win.changes)
    }
  }

  best
}
