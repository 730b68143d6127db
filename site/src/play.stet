// The game that's being played, and everything that the player can do to it.
import worker
import extra/undo
import ./library
import ./picture/reel { Reel }
import ./picture/scene { Scenery }
import ./progress { Bookmark }
import ./puzzles/all { puzzles }
import ./rules/game { Game, Refusal, Tide }
import ./rules/grid { Direction }
import ./rules/solver { Hint }
import ./sound
import ./venue { Caption, Venue }
import ./words

// What the page has to say about the last thing that the player tried.
pub type Notice =
  | quiet
  | looking(tile: Int)
  | blocked(tile: Int)
  | refused(Refusal, Tide)
  | seeking_hint
  | hint(Hint)

pub var here = Venue.given(progress.last_opened())
pub var attempt = copy @here.start
pub var film = Reel(@attempt)
pub var notice = Notice.quiet

// The best score in a link's forest, which has nowhere to be saved until that's kept.
var unkept_best: Size? = none
var history = undo.History<Game>.new()

// The picture always comes to rest on the game that's being played.
tested claim @film.ending() == @attempt

// One of My forests has the name and advice that are saved now. It has none for the instant between
// being deleted and being left.
pub live caption: Caption? = match @here.origin {
  :given(index) => Caption.given(index)
  :mine(key, _) => library.get(key).map(forest => Caption.made(forest))
  :link(shared) => Caption.made(shared)
}

pub live best: Int? = match @here.origin {
  :given(index) => progress.best_in(puzzles[index])
  :mine(key, design) => library.best_in(key, design)
  :link(_) => @unkept_best
}

pub live scenery = Scenery(Reel(@here.start).frame(), @here.hour)
pub live can_undo = @history.can_undo()
pub live can_restart = @attempt != @here.start

pub live message: Text = match @notice {
  :quiet => words.goal(@attempt)
  :looking(tile) => words.look(@attempt.water, tile)
  :blocked(tile) => words.obstacle(@attempt.water, tile)
  :refused(reason, tide) => words.refusal(reason, tide)
  :seeking_hint => "Looking for a way…"
  :hint(found) => words.hint(found, @attempt.mother, has_changed: @attempt.changes > 0)
}

pub fn open(take chosen: Venue) {
  if chosen.origin != @here.origin { @unkept_best = none }
  @here = chosen
  @attempt = @here.start
  @history.clear()
  remember()
  cut()
}

pub fn remember() {
  match @here.origin {
    :given(index) => progress.remember_opened(puzzles[index])
    :mine(key, _) => progress.remember_made(Bookmark { key })
    :link(_) => {}
  }
}

// Adds a link's forest to My forests, and goes on with the attempt.
pub fn keep() {
  :link(shared) = copy @here.origin else return
  key = library.keep(shared)
  if @unkept_best is some(changes) { library.record_win(key, shared.design, changes) }
  @here.origin = :mine(key, shared.design)
  remember()
}

pub fn change(tide: Tide) {
  if @attempt.is_won() { return }
  var changed = copy @attempt
  course = changed.change(tide) catch reason {
    @notice = :refused(reason, tide)
    sound.make(:refusal)
    return
  }

  @film.add_change(course, changed)
  @history.record(@attempt)
  @attempt = changed
  sound.make(if tide == :rise { :rise } else { :fall })
  @notice = :quiet
}

pub fn swim(direction: Direction) {
  swim_to(@attempt.water.forest.grid.step(@attempt.mother, direction) else return)
}

pub fn swim_to(goal: Int) {
  if @attempt.is_won() { return }
  route = @attempt.route_to(goal) else {
    @notice = :blocked(goal)
    return
  }

  had_met = @attempt.have_met()
  for tile in route {
    if @attempt.is_won() or not @attempt.swim(tile) { break }
    @film.add_stroke(@attempt)
  }

  // A hint stays up while she swims, until she has done what it says.
  if @notice is not :seeking_hint | :hint(_)
      or @attempt.have_met() != had_met
      or @attempt.is_won() {
    @notice = :quiet
  }

  swum = copy @attempt
  if swum.is_won() { record_win(swum) }
}

fn record_win(won: Game) {
  proved require won.is_won()

  match @here.origin {
    :given(index) => progress.record_win(puzzles[index], won)
    :mine(key, design) => library.record_win(key, design, won.changes)
    :link(shared) => {
      @unkept_best = min(won.changes, @unkept_best else won.changes)
      if library.find(shared) is some(key) { library.record_win(key, shared.design, won.changes) }
    }
  }
}

// Looks one tile further, starting from the mother.
pub fn look(direction: Direction) {
  from = if @notice is :looking(tile) { copy tile } else { copy @attempt.mother }
  @notice = :looking(@attempt.water.forest.grid.step(from, direction) else from)
}

pub fn ask_for_hint() {
  if @attempt.is_won() { return }
  @notice = if @here.origin is :given(_) { :hint(solver.hint(@attempt)) } else { :seeking_hint }
}

// A made forest's search may take seconds, so it's done as a verdict's is.
task seek_hint {
  run while @notice == :seeking_hint
  restart on @attempt

  position = copy @attempt
  found = await worker.run(() => solver.hint(position)) else solver.hint(position)
  @notice = :hint(found)
}

// Swimming is free, so a step back is a whole change of the river.
pub fn step_back() {
  if @history.undo(edit @attempt) { cut() }
}

// This can be undone too, in case its key was pressed by mistake.
pub fn restart() {
  if not @can_restart { return }
  @history.record(@attempt)
  @attempt = @here.start
  cut()
}

// Shows the game as it is now, with no playback.
fn cut() {
  @film = Reel(@attempt)
  @notice = :quiet
}

task run_film {
  var last_frame = await Window.next_frame()
  loop {
    now = await Window.next_frame()
    advance((now - last_frame) / 1000.0)
    last_frame = now
  }
}

// The dolphins are heard when they're seen to do something, which is later than the rules have it.
fn advance(seconds: F64) {
  (tile, had_met) = (copy @film.shown.mother, @film.shown.have_met())
  @film.advance(seconds)
  if @film.shown.mother == tile { return }
  sound.make(
    if @film.shown.is_won() {
      :victory
    } else if @film.shown.have_met() != had_met {
      :reunion
    } else {
      :stroke
    }
  )
}
