// The twelve's scores and the forest to open next time, as the browser keeps them. My forests and
// their scores are in library.stet, and each setting is in the file that uses it.
import json { Json }
import storage
import ./puzzles/all { puzzles }
import ./puzzles/puzzle { Puzzle }
import ./rules/game { Game }
import ./rules/scores { Scores }

// Which of My forests was open last, unless one of the twelve has been opened since.
pub data Bookmark { key: Text, is_in_maker: Bool = false }
Bookmark is Json

live saved_scores = storage.slot("scores", Scores {})
live saved_forest = storage.slot<Text>("forest", "")
live saved_bookmark = storage.slot<Bookmark?>("bookmark", none)

pub live bookmark = @saved_bookmark.value

pub live total_stars = puzzles.sum(forest => stars_in(forest))

pub fn best_in(forest: Puzzle) -> Int? { try @saved_scores.value.fewest.get(forest.name) }

pub fn stars_in(forest: Puzzle) -> Int {
  best_in(forest).map(best => scores.stars(best, forest.par)) else 0
}

pub fn record_win(forest: Puzzle, attempt: Game) {
  proved require attempt.is_won()

  @saved_scores.change(it => it.record(forest.name, attempt.changes))
}

pub fn last_opened() -> Int {
  puzzles.find_where(forest => forest.name == @saved_forest.value) else 0
}

pub fn remember_opened(forest: Puzzle) {
  @saved_forest.set(forest.name)
  if @bookmark is not none { @saved_bookmark.set(none) }
}

pub fn remember_made(mark: Bookmark) { @saved_bookmark.set(mark) }
