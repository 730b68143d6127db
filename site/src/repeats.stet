// Sees that a press which closes a dialog or opens a forest counts once, even if it's repeated.
// It listens ahead of every handler and watches what each press does, so no button has to tell it.
import browser
import ./navigation { Showing }
import ./picture/space { Point, point }

const longest_pause = 500ms
const farthest_slip_pixels = 40.0

type Source = key(Text) | pointer(Point)

fn Source.is_like(self, other: Source) -> Bool {
  match (self, other) {
    (:pointer(here), :pointer(there)) => (here - there).length() <= farthest_slip_pixels
    else => self == other
  }
}

// The forest and the dialogs are those that were open when it began.
data Press {
  source: Source,
  showing: Showing,
  dialogs: List<HTMLDialogElement>,
  is_down: Bool = true,
}

// The latest press that counted.
var latest: Press? = none

// A key that has closed a dialog or opened a forest does no more for as long as it's held.
var spent_keys = Set<Text>()

// A pointer's press is followed by its click, even if it was ignored.
var ignores_click = false

pub fn listen() {
  window.on_keydown(key_down, capture: true)
  window.on_pointerdown(pointer_down, capture: true)
  window.on_click(click, capture: true)
  window.on_keyup(event => if @latest?.source == :key(event.key) { let_go() }, capture: true)
  window.on_pointerup(_ => if @latest?.source is some(:pointer(_)) { let_go() }, capture: true)

  // The forest that a link opens is no press's doing.
  window.on_hashchange(_ => @latest = none)
}

fn key_down(event: KeyboardEvent) {
  // Escape can't touch a forest, and it takes two to get out of two dialogs.
  if event.key != "Escape" and is_repeat(:key(event.key), is_held: event.repeat) {
    return ignore(event)
  }

  _ = @spent_keys.swap_remove(event.key)
  count(:key(event.key))
}

fn pointer_down(event: browser.PointerEvent) {
  source = Source.pointer(point(event.client_x, event.client_y))
  @ignores_click = is_repeat(source)
  if @ignores_click { ignore(event) } else { count(source) }
}

// A click that comes from a key or a screen reader has a `detail` of 0.
fn click(event: browser.PointerEvent) {
  if @ignores_click and event.detail > 0 { ignore(event) }
}

fn is_repeat(source: Source, is_held: Bool = false) -> Bool {
  if @latest is some(before)
      and (not before.showing.is_same_as(navigation.showing)
        or before.dialogs.any(dialog => not dialog.is_connected)) {
    if before.source is :key(key) { @spent_keys.add(key) }
    if source.is_like(before.source) and (before.is_down or pause.running) { return true }
  }

  is_held and source is :key(key) and @spent_keys.has(key)
}

fn count(take source: Source) {
  @latest = Press {
    source,
    showing: navigation.showing,
    dialogs: document.query_selector_all("dialog"),
  }
}

fn let_go() {
  if edit @latest is some(press) and press.is_down {
    press.is_down = false
    pause()
  }
}

// A slow device may take longer than this to paint a new forest. A press that has been waiting for
// that is handled before the timer is, whereas a reading of the clock would make it seem late.
action pause() {
  restart if running

  await sleep(longest_pause)
}

fn ignore(event: Event) {
  event.prevent_default()
  event.stop_propagation()
}
