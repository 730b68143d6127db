// What's kept in the browser between visits.
import storage
import ./puzzles/all { puzzles }
import ./puzzles/puzzle { Puzzle }
import ./rules/game { Game }
import ./rules/scores { Scores }

live saved_scores = storage.slot("scores", Scores {})
live saved_forest = storage.slot<Text>("forest", "")

pub live total_stars = puzzles.sum(forest => stars_in(forest))

pub fn best_in(forest: Puzzle) -> Int? { try @saved_scores.value.fewest.get(forest.name) }

pub fn stars_in(forest: Puzzle) -> Int {
  best_in(forest).map(best => scores.stars(best, forest.par)) else 0
}

pub fn record_win(name: Str, attempt: Game) {
  proved require attempt.is_won()

  @saved_scores.change(it => it.record(name, attempt.changes))
}

pub fn last_opened() -> Int {
  puzzles.find_where(forest => forest.name == @saved_forest.value) else 0
}

pub fn remember_opened(name: Str) { @saved_forest.set(name) }
