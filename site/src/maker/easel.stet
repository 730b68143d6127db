// The maker's picture, and painting on it with a pointer or a finger.
import browser
import ../picture/frame { Frame }
import ../picture/guides { Guides }
import ../picture/scene { Scenery }
import ../picture/space { Camera, Point, point }
import ../picture/water { Waters, low_relief }
import ../pointing
import ../rules/design { Design }
import ../stage
import ../verdicts
import ./editing

// It's always in low relief, so that every tile can be reached, and none moves as cliffs come and
// go.
pub fn frame_of(drawn: Design) -> Frame { Frame.of(drawn, low_relief) }

pub fn scenery_of(start: Frame) -> Scenery { Scenery(start, :morning, is_bare: true) }

pub fn marks_on(drawn: Design) -> Guides {
  Guides {
    cursor: editing.cursor,
    shows_heights: pointing.shows_heights,
    warnings: if faulty_tile(drawn) is some(tile) { [tile] } else { [] },
  }
}

fn faulty_tile(drawn: Design) -> Int? {
  match verdicts.on(drawn) {
    some(:ring(tile)) => tile
    some(:stranded(:mother)) => drawn.chart().mother
    some(:stranded(:calf)) => drawn.chart().calf
    else => none
  }
}

// A drag finds its tiles in the picture as it was at the press. Otherwise, ground that rose under a
// resting pointer would hand it on to the next tile.
data Drag { pointer: Int, waters: Waters, last_seen: Point }

var drag: Drag? = none

// A pinch lasts from when a second finger lands until the last one lifts.
var fingers = Set<Int>()
var is_pinched = false

// This hears the whole window, since one finger of a pinch may miss the forest.
pub fn watch_fingers() {
  @is_pinched = false
  window.on_pointerdown(land, capture: true)
  window.on_pointerup(forget_finger, capture: true)
  window.on_pointercancel(forget_finger, capture: true)
}

// The browser calls a finger primary if no other was down when it landed.
fn land(finger: browser.PointerEvent) {
  if finger.pointer_type != "touch" { return }
  if finger.is_primary { @fingers.clear() }
  @fingers.add(finger.pointer_id)
  @is_pinched = not finger.is_primary
  if @is_pinched {
    @drag = none
    editing.cancel_stroke()
  }
}

fn forget_finger(finger: browser.PointerEvent) {
  _ = @fingers.swap_remove(finger.pointer_id)
  if @fingers.is_empty() { @is_pinched = false }
}

pub fn dab() {
  if not @is_pinched { editing.dab() }
}

pub fn press(event: PointerEvent) {
  if event.button != 0 or @is_pinched { return }
  waters = copy stage.shown.waters
  seen = seen_at(waters, event)
  editing.begin_stroke()
  if guides.tile_seen_at(waters, seen) is some(tile) { editing.paint(tile) }
  @drag = Drag { pointer: event.id, waters, last_seen: seen }
}

pub fn move(event: PointerEvent) {
  if @is_pinched { return }
  if edit @drag is some(held) {
    if held.pointer != event.id { return }
    seen = seen_at(held.waters, event)
    crossed = tiles_between(held.waters, held.last_seen, seen)
    held.last_seen = seen
    for tile in crossed { editing.paint(tile) }
  } else if guides.tile_seen_at(stage.shown.waters, seen_at(stage.shown.waters, event))
      is some(tile) {
    editing.move_to(tile)
  }
}

pub fn lift(event: PointerEvent) {
  if @drag?.pointer != event.id { return }
  @drag = none
  editing.end_stroke()
}

fn seen_at(waters: Waters, event: PointerEvent) -> Point {
  camera = Camera.fitting(waters.after.forest.grid, point(event.width, event.height))
  camera.from_canvas(point(event.x, event.y))
}

// A quick drag may cross several tiles between two events. This leaves out the one that it was on.
fn tiles_between(waters: Waters, from: Point, to: Point) -> List<Int> {
  steps = ((to - from).length() * 8.0).to_int_clamped(1, 400)
  var tiles = List<Int>(), last = guides.tile_seen_at(waters, from)
  for step in 1..=steps {
    under = guides.tile_seen_at(waters, from.toward(to, F64(step) / F64(steps)))
    if under != last and under is some(tile) { tiles.push(tile) }
    last = under
  }

  tiles
}
