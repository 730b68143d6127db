// Painting with a pointer or a finger.
import ../picture/guides
import ../picture/space { Point, seen_at }
import ../picture/water { Waters }
import ../stage
import ./editing

// A drag finds its tiles in the picture as it was at the press. Otherwise, ground that rose under a
// resting pointer would hand it on to the next tile.
data Drag { pointer: Int, waters: Waters, last_seen: Point }

var drag: Drag? = none

pub fn press(event: PointerEvent) {
  if event.button != 0 or not editing.begin_stroke() { return }
  (waters, seen) = (copy stage.shown.waters, seen_at(stage.shown_grid, event))
  if guides.tile_seen_at(waters, seen) is some(tile) { editing.paint(tile) }
  @drag = Drag { pointer: event.id, waters, last_seen: seen }
}

pub fn move(event: PointerEvent) {
  seen = seen_at(stage.shown_grid, event)
  if edit @drag is some(held) {
    if held.pointer != event.id { return }
    crossed = tiles_between(held.waters, held.last_seen, seen)
    held.last_seen = seen
    for tile in crossed { editing.paint(tile) }
  } else if guides.tile_seen_at(stage.shown.waters, seen) is some(tile) {
    editing.hover(tile)
  }
}

pub fn lift(event: PointerEvent) {
  if @drag?.pointer != event.id { return }
  @drag = none
  editing.end_stroke()
}

pub fn abandon() { @drag = none }

// A quick drag may cross several tiles between two events. This leaves out the one that it was on.
fn tiles_between(waters: Waters, from: Point, to: Point) -> List<Int> {
  steps = ((to - from).length() * 8.0).to_int_clamped(1, 400)
  var tiles = List<Int>(), last = guides.tile_seen_at(waters, from)
  for step in 1..=steps {
    under = guides.tile_seen_at(waters, from.toward(to, F64(step) / F64(steps)))
    if under != last and under is some(tile) { tiles.push(tile) }
    last = under
  }

  tiles
}
