// Which dialog is open over the game.
import router
import ./arrival
import ./library
import ./maker/editing
import ./play
import ./progress
import ./rules/made { Made }
import ./venue { Venue }
import ./verdicts

pub type Screen = forest | atlas | help | victory

pub var current = Screen.forest

pub fn show(screen: Screen) { @current = screen }
pub fn close() { @current = :forest }

pub fn enter(take chosen: Venue) {
  if chosen.origin is not :link(_) { arrival.forget_link() }
  play.open(chosen)
  editing.close()
  close()
}

// Choosing the forest that's already open goes back to it, and doesn't throw the attempt away.
pub fn choose(take chosen: Venue) {
  if chosen.origin != play.here.origin or play.attempt.is_won() { return enter(chosen) }
  play.remember()
  editing.close()
  close()
}

// This does nothing unless the forest, as it is now, has a par.
pub fn play_made(key: Str) {
  forest = library.get(key) else return
  choose(Venue.made(forest, verdicts.par_of(forest.design) else return, key: key))
}

pub fn open_maker(key: Str) {
  arrival.forget_link()
  editing.open(key)
  close()
}

pub fn add_forest(take forest: Made) { open_maker(library.add(forest)) }

// Reading My forests and working out a par take a moment, so this gives way to anything that the
// player does meanwhile.
task reopen_made_forest {
  mark = copy progress.bookmark else return
  if not router.fragment().is_empty() { return }
  first = copy play.here.origin
  await until not library.is_loading
  forest = library.get(mark.key) else return
  par = if mark.is_in_maker { none } else { (await verdicts.work_out(forest.design)).as_par() }
  if play.here.origin != first or play.can_restart or progress.bookmark != mark { return }
  if par is some(changes) {
    play.open(Venue.made(forest, changes, key: mark.key))
  } else {
    editing.open(mark.key)
  }
}

// These may have been deleted in another tab.
task leave_deleted_game {
  run while play.here.origin is :mine(key, _) and library.get(key) is none and not editing.is_open

  play.open(Venue.given(progress.last_opened()))
  show(:atlas)
}

task leave_deleted_design {
  run while editing.is_open and editing.forest is none

  editing.close()
  show(:atlas)
}

// The dialog waits until the dolphins have been seen to arrive and leap.
task announce_victory {
  run while play.attempt.is_won() and play.film.is_at_rest() and not editing.is_open

  await sleep(1100ms)
  if @current == :forest { @current = :victory }
}
