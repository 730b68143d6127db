// What the pointer is on or the keyboard is looking at, and the guides that follow from that.
import storage
import ./picture/guides { Guides }
import ./picture/space { Point, seen_at }
import ./picture/water { Waters }
import ./play
import ./rules/forecast { Forecast }
import ./rules/game { Tide }
import ./rules/grid { Direction }

// This is kept in the picture's units and not as a tile, since the water can move under the
// pointer.
var pointer: Point? = none

// The change whose button the pointer is resting on.
var weighed: Tide? = none

live heights_setting = storage.slot("heights", false)
pub live shows_heights = @heights_setting.value

pub live pointed = if @pointer is some(seen) {
  guides.tile_seen_at(Waters.still(play.attempt.water, relief: play.film.relief), seen)
} else {
  none
}

live outlined = if @pointed is none and play.notice is :looking(tile) { tile } else { @pointed }

live outlook = match (@weighed, play.notice) {
  _ if play.attempt.is_won() => Forecast {}
  (some(tide), _) | (none, :refused(_, tide)) => forecast.forecast(play.attempt, tide)
  else => Forecast {}
}

live target: Int? = match play.notice {
  :hint(:fetch_calf) => play.attempt.calf
  :hint(:swim_home(tile)) => tile
  :hint(:change(move)) => move.tile
  else => none
}

pub live marks = Guides {
  range: game.swimming_range(play.attempt.water, play.attempt.mother),
  pointed: @outlined,
  route: @outlined.map(tile => play.attempt.route_to(tile) else []) else [],
  shows_heights: @shows_heights,
  target: @target,
  trails: @outlook.trails,
  warnings: @outlook.stranded.map(who => play.attempt.tile_of(who)),
}

pub fn point_at(event: PointerEvent) { @pointer = seen_at(play.attempt.water.forest.grid, event) }

pub fn toggle_heights() { @heights_setting.set(not @shows_heights) }
pub fn weigh(tide: Tide?) { @weighed = tide }
pub fn leave() { @pointer = none }

// A pointer that's resting on the forest gives up the outline until it next moves.
pub fn look(direction: Direction) {
  leave()
  play.look(direction)
}

pub fn press(event: PointerEvent) {
  if event.button != 0 { return }
  point_at(event)
  if @pointed is some(tile) { play.swim_to(tile) }
}
