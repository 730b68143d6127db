// Which dialog is open over the game.
import ./navigation
import ./play

pub type Screen = forest | atlas | help | victory

pub var current = Screen.forest

pub fn show(screen: Screen) { @current = screen }
pub fn close() { @current = :forest }

// The dialog waits until the dolphins have been seen to arrive and leap.
task announce_victory {
  run while navigation.showing is :game(_) and play.attempt.is_won() and play.film.is_at_rest()

  await sleep(1100ms)
  if @current == :forest { @current = :victory }
}
