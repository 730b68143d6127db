// Counts the fingers, and bars strokes from when a second one lands until the last one lifts.
import browser
import ./dragging
import ./editing

var fingers = Set<Int>()

// This hears the whole window, since one finger of a pinch may miss the forest.
pub fn listen() {
  // If the maker was closed during a pinch, nothing heard that end.
  editing.allow_strokes()
  window.on_pointerdown(land, capture: true)
  window.on_pointerup(lift, capture: true)
  window.on_pointercancel(lift, capture: true)
}

// The browser calls a finger primary if no other was down when it landed.
fn land(finger: browser.PointerEvent) {
  if finger.pointer_type != "touch" { return }
  if finger.is_primary {
    @fingers.clear()
    editing.allow_strokes()
  } else {
    dragging.abandon()
    editing.bar_strokes()
  }

  @fingers.add(finger.pointer_id)
}

fn lift(finger: browser.PointerEvent) {
  _ = @fingers.swap_remove(finger.pointer_id)
  if @fingers.is_empty() { editing.allow_strokes() }
}
