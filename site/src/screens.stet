// Which dialog is open over the game.
import ./arrival
import ./library
import ./play
import ./rules/made { Made }
import ./venue { Venue }

pub type Screen = forest | atlas | help | victory

pub var current = Screen.forest

pub fn show(screen: Screen) { @current = screen }
pub fn close() { @current = :forest }

pub fn enter(take chosen: Venue) {
  if chosen.origin is not :link(_) { arrival.forget_link() }
  play.open(chosen)
  close()
}

pub fn add_forest(take forest: Made) { _ = library.add(forest) }

// The dialog waits until the dolphins have been seen to arrive and leap.
task announce_victory {
  run while play.attempt.is_won() and play.film.is_at_rest()

  await sleep(1100ms)
  if @current == :forest { @current = :victory }
}
