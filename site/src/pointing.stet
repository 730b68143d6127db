// What the pointer is on, and the guides that follow from that.
import ./picture/guides { Guides }
import ./picture/space { Camera, Point, point }
import ./picture/water { Waters }
import ./play
import ./rules/game

// This is kept in the picture's units and not as a tile, since the water can move under the
// pointer.
var pointer: Point? = none

pub live pointed = if @pointer is some(seen) {
  guides.tile_seen_at(Waters.still(play.attempt.water), seen)
} else {
  none
}

pub live marks = Guides {
  range: game.swimming_range(play.attempt.water, play.attempt.mother),
  pointed: @pointed,
  route: @pointed.map(tile => play.attempt.route_to(tile) else []) else [],
}

pub fn point_at(event: PointerEvent) {
  camera = Camera.fitting(play.attempt.water.forest.grid, point(event.width, event.height))
  @pointer = camera.from_canvas(point(event.x, event.y))
}

pub fn leave() { @pointer = none }

pub fn press(event: PointerEvent) {
  if event.button != 0 { return }
  point_at(event)
  if @pointed is some(tile) { play.swim_to(tile) }
}
