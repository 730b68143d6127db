// Which forest is open, in play or in the maker. This opens it, brings it back after a reload, and
// leaves it if it's deleted.
import router
import ./arrival
import ./library
import ./maker/editing
import ./play
import ./progress { Bookmark }
import ./rules/made { Made }
import ./screens
import ./venue { Origin, Venue }
import ./verdicts

pub type Showing = game(Origin) | maker(key: Text, Made)

// The game stays as it was while the maker is in front of it.
var is_maker_in_front = false

// Whatever depends on what's open reads this.
pub live showing: Showing = if @is_maker_in_front and library.get(editing.key) is some(forest) {
  :maker(editing.key, forest)
} else {
  :game(play.here.origin)
}

// The key of the open forest, if it's one of My forests.
pub fn Showing.key(self) -> Text? {
  match self {
    :maker(key, _) | :game(:mine(key, _)) => key
    :game(_) => none
  }
}

// An edit in the maker leaves the same forest open.
pub fn Showing.is_same_as(self, other: Showing) -> Bool {
  match (self, other) {
    (:maker(key, _), :maker(other_key, _)) => key == other_key
    else => self == other
  }
}

pub fn enter(take chosen: Venue) {
  if chosen.origin is not :link(_) { arrival.forget_link() }
  play.open(chosen)
  put_away_maker()
  screens.close()
}

// Choosing the forest that's already open goes back to it, and doesn't throw the attempt away.
pub fn choose(take chosen: Venue) {
  if chosen.origin != play.here.origin or play.attempt.is_won() { return enter(chosen) }
  play.remember()
  put_away_maker()
  screens.close()
}

// This does nothing unless the forest, as it is now, has a par.
pub fn play_made(key: Str) {
  forest = library.get(key) else return
  choose(Venue.made(forest, verdicts.par_of(forest.design) else return, key: key))
}

pub fn open_maker(key: Str) {
  arrival.forget_link()
  bring_up_maker(key)
  screens.close()
}

pub fn add_forest(take forest: Made) { open_maker(library.add(forest)) }

fn bring_up_maker(key: Str) {
  editing.begin(key, library.get(key)?.design else return)
  @is_maker_in_front = true
  progress.remember_made(Bookmark { key, is_in_maker: true })
}

fn put_away_maker() {
  editing.end_stroke()
  @is_maker_in_front = false
}

// Reading My forests and working out a par take a moment, so this gives way to anything that the
// player does meanwhile.
task reopen_made_forest {
  mark = copy progress.bookmark else return
  if not router.fragment().is_empty() { return }
  first = copy play.here.origin
  await until not library.is_loading
  forest = library.get(mark.key) else return
  par = if mark.is_in_maker { none } else { (await verdicts.work_out(forest.design)).as_par() }
  if play.here.origin != first or play.can_restart or progress.bookmark != mark { return }
  if par is some(changes) {
    play.open(Venue.made(forest, changes, key: mark.key))
  } else {
    bring_up_maker(mark.key)
  }
}

// These may have been deleted in another tab.
task leave_deleted_game {
  run while @showing is :game(:mine(key, _)) and library.get(key) is none

  play.open(Venue.given(progress.last_opened()))
  screens.show(:atlas)
}

task leave_deleted_design {
  run while @is_maker_in_front and library.get(editing.key) is none

  put_away_maker()
  screens.show(:atlas)
}
