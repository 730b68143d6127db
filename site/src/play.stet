// The game that's being played, and everything that the player can do to it.
import extra/undo
import ./picture/reel { Reel }
import ./picture/scene { Scenery }
import ./progress
import ./puzzles/all { puzzles }
import ./rules/game { Game, Tide }
import ./rules/grid { Direction }
import ./words

// What the page has to say about the last thing that the player tried.
pub type Notice = quiet | refused(Text)

pub var index = progress.last_opened()
pub var attempt = puzzles[@index].start()
pub var film = Reel(@attempt)
pub var notice = Notice.quiet
var history = undo.History<Game>.new()

pub live puzzle = puzzles[@index]
pub live scenery = Scenery(@puzzle.start().water.forest)
pub live can_undo = @history.can_undo()
pub live can_restart = @attempt != @puzzle.start()

pub live message: Text = match @notice {
  :quiet => words.goal(@attempt)
  :refused(why) => why
}

pub fn open(chosen: Int) {
  @index = chosen
  @attempt = @puzzle.start()
  @history.clear()
  progress.remember_opened(@puzzle.name)
  cut()
}

pub fn change(tide: Tide) {
  if @attempt.is_won() { return }
  before = copy @attempt
  @attempt.change(tide) catch reason {
    @notice = :refused(words.refusal(reason, tide))
    return
  }

  @film.add_change(before, tide, @attempt)
  @history.record(before)
  @notice = :quiet
}

pub fn swim(direction: Direction) {
  swim_to(@attempt.water.forest.grid.step(@attempt.mother, direction) else return)
}

pub fn swim_to(goal: Int) {
  if @attempt.is_won() { return }
  route = @attempt.route_to(goal) else {
    @notice = :refused(words.obstacle(@attempt.water, goal))
    return
  }

  @notice = :quiet
  for tile in route {
    if @attempt.is_won() or not @attempt.swim(tile) { break }
    @film.add_stroke(@attempt)
  }

  if @attempt.is_won() { progress.record_win(@puzzle.name, @attempt.changes) }
}

// Swimming is free, so a step back is a whole change of the river.
pub fn step_back() {
  if @history.undo(edit @attempt) { cut() }
}

// This can be undone too, in case its key was pressed by mistake.
pub fn restart() {
  if not @can_restart { return }
  @history.record(@attempt)
  @attempt = @puzzle.start()
  cut()
}

// Shows the game as it is now, with no playback.
fn cut() {
  @film = Reel(@attempt)
  @notice = :quiet
}

pub fn advance(seconds: F64) { @film.advance(seconds) }
