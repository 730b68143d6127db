// Which dialog is open over the game.
import router
import ./arrival
import ./library
import ./play
import ./progress
import ./rules/made { Made }
import ./venue { Venue }
import ./verdicts

pub type Screen = forest | atlas | help | victory

pub var current = Screen.forest

pub fn show(screen: Screen) { @current = screen }
pub fn close() { @current = :forest }

pub fn enter(take chosen: Venue) {
  if chosen.origin is not :link(_) { arrival.forget_link() }
  play.open(chosen)
  close()
}

// Choosing the forest that's already open goes back to it, and doesn't throw the attempt away.
pub fn choose(take chosen: Venue) {
  if chosen.origin == play.here.origin and not play.attempt.is_won() { close() } else { enter(chosen) }
}

pub fn add_forest(take forest: Made) { _ = library.add(forest) }

// Reading My forests and working out a par take a moment, so this gives way to anything that the
// player does meanwhile.
task reopen_made_forest {
  mark = copy progress.bookmark else return
  if not router.fragment().is_empty() { return }
  first = copy play.here.origin
  await until not library.is_loading
  forest = library.get(mark.key) else return
  par = (await verdicts.work_out(forest.design)).as_par() else return
  if play.here.origin == first and not play.can_restart and progress.bookmark == mark {
    play.open(Venue.made(forest, par, key: mark.key))
  }
}

// It may have been deleted in another tab.
task leave_deleted_forest {
  run while play.here.origin is :mine(key, _) and library.get(key) is none

  play.open(Venue.given(progress.last_opened()))
  show(:atlas)
}

// The dialog waits until the dolphins have been seen to arrive and leap.
task announce_victory {
  run while play.attempt.is_won() and play.film.is_at_rest()

  await sleep(1100ms)
  if @current == :forest { @current = :victory }
}
