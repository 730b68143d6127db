// Opens a forest in play or in the maker, brings it back after a reload, and leaves it if it's
// deleted.
import router
import ./arrival
import ./library
import ./maker/editing
import ./play
import ./progress
import ./rules/made { Made }
import ./screens
import ./venue { Venue }
import ./verdicts

pub fn enter(take chosen: Venue) {
  if chosen.origin is not :link(_) { arrival.forget_link() }
  play.open(chosen)
  editing.close()
  screens.close()
}

// Choosing the forest that's already open goes back to it, and doesn't throw the attempt away.
pub fn choose(take chosen: Venue) {
  if chosen.origin != play.here.origin or play.attempt.is_won() { return enter(chosen) }
  play.remember()
  editing.close()
  screens.close()
}

// This does nothing unless the forest, as it is now, has a par.
pub fn play_made(key: Str) {
  forest = library.get(key) else return
  choose(Venue.made(forest, verdicts.par_of(forest.design) else return, key: key))
}

pub fn open_maker(key: Str) {
  arrival.forget_link()
  editing.open(key)
  screens.close()
}

pub fn add_forest(take forest: Made) { open_maker(library.add(forest)) }

// Reading My forests and working out a par take a moment, so this gives way to anything that the
// player does meanwhile.
task reopen_made_forest {
  mark = copy progress.bookmark else return
  if not router.fragment().is_empty() { return }
  first = copy play.here.origin
  await until not library.is_loading
  forest = library.get(mark.key) else return
  par = if mark.is_in_maker { none } else { (await verdicts.work_out(forest.design)).as_par() }
  if play.here.origin != first or play.can_restart or progress.bookmark != mark { return }
  if par is some(changes) {
    play.open(Venue.made(forest, changes, key: mark.key))
  } else {
    editing.open(mark.key)
  }
}

// These may have been deleted in another tab.
task leave_deleted_game {
  run while play.here.origin is :mine(key, _) and library.get(key) is none and not editing.is_open

  play.open(Venue.given(progress.last_opened()))
  screens.show(:atlas)
}

task leave_deleted_design {
  run while editing.is_open and editing.forest is none

  editing.close()
  screens.show(:atlas)
}
