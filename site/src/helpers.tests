import test_tabs { BrowserTab, becomes_true, css, open_blank_tab, open_tab, wait }
import ./picture/space { Camera, Point, point, project }
import ./picture/water
import ./rules/design { Design }
import ./rules/grid { Grid }
import ./rules/link
import ./rules/made { Advice, Made, Name }

// Every frame is really painted, so the tests ask for few of them.
pub fn open_game() -> BrowserTab {
  tab = open_tab("/")
  tab.set_frame_rate(2)
  tab
}

pub fn open_forest(name: Str) -> BrowserTab {
  tab = open_blank_tab()
  tab.store(:local, "forest", "\"{name}\"")
  tab.visit("/")
  tab.set_frame_rate(2)
  tab
}

pub fn link_to(design: Design, name: Name = "Boto", advice: Advice? = none) -> Text {
  "/#{link.write(Made { name, design, advice })}"
}

// The maker pauses for 80ms after an edit, and then has a worker search the forest.
pub fn wait_for_verdict() { wait(200ms) }

// For half a second after a press has closed a dialog or opened a forest, the page ignores another
// of the same key or near the same spot. A test waits for that to pass if its next press may be
// one.
pub fn outwait_repeats() { wait(600ms) }

pub fn open_link(address: Str, browser: Str = "tab") -> BrowserTab {
  tab = open_tab(address, browser: browser)
  tab.set_frame_rate(2)
  wait_for_verdict()
  tab
}

// Opens Forests unless it's open already, and waits for My forests to be read and judged.
pub fn open_list(tab: BrowserTab) {
  if tab.count(css(".atlas")) == 0 { tab.click("Forests") }
  wait(300ms)
}

// The name of each of My forests, with what's said of it. This leaves Forests open.
pub fn listed(tab: BrowserTab) -> List<Text> {
  open_list(tab)
  (names, notes) = (tab.texts(css("#my-forests strong")), tab.texts(css("#my-forests small")))
  List.filled_by(names.size, at => "{names[at]}: {notes[at]}")
}

fn open_on_phone() -> BrowserTab {
  tab = open_blank_tab()
  tab.add_touch_screen()
  tab.resize(390, 800)
  tab.visit("/")
  tab.set_frame_rate(1)
  tab
}

// Opens a copy of one of the twelve in the maker.
pub fn open_copy(name: Str, is_on_phone: Bool = false) -> BrowserTab {
  tab = if is_on_phone { open_on_phone() } else { open_game() }
  make_copy(tab, name)
  tab
}

// The same in a tab that's open already.
pub fn make_copy(tab: BrowserTab, name: Str) {
  tab.click("Forests")
  tab.click("Copy {name}")
}

// Opens Forests, and chooses one of the twelve by its card's title, such as "5. The Dam".
pub fn choose_forest(tab: BrowserTab, title: Str) {
  tab.click("Forests")
  tab.click(css(".atlas strong", text: title))
}

// Presses a key, and keeps it down until it has repeated.
pub fn hold(tab: BrowserTab, key: Str) {
  tab.key_down(key)
  tab.key_repeat(key)
  tab.key_up(key)
}

// The maker's verdict, once it has been worked out.
pub fn shown_verdict(tab: BrowserTab) -> Text {
  wait_for_verdict()
  tab.texts(css("#verdict")).join("")
}

// Chooses a brush, and clicks a tile with it.
pub fn paint(tab: BrowserTab, brush: Str, column: Int, row: Int, grid: Grid = large_forest) {
  tab.click(brush)
  click_at(tab, low_pixel_of(tab, column, row, any_height, grid: grid))
}

pub fn give_name(tab: BrowserTab, from: Str, to: Str) {
  tab.click(css("[aria-label=\"Rename {from}\"]"))
  tab.type("Name", to)
  tab.click("Save")
}

pub const advice_box = "Shown under the name"

// The maker has to be open.
pub fn give_advice(tab: BrowserTab, advice: Str) {
  tab.click("Advice")
  tab.type(advice_box, "")
  tab.paste(advice_box, advice)
  tab.click("Save")
}

pub fn shown_advice(tab: BrowserTab) -> Text { tab.texts(css(".heading .advice")).join("") }

pub fn heading(tab: BrowserTab) -> Text { tab.texts(css(".heading h2")).join("") }

// Presses each of the keys, which have spaces between them.
pub fn press_all(tab: BrowserTab, keys: Str) {
  for key in keys.words() { tab.press(key) }
}

pub fn message(tab: BrowserTab) -> Text { tab.texts(css(".message")).join("") }
pub fn changes(tab: BrowserTab) -> Text { tab.texts(css("#changes")).join("") }

pub fn level(tab: BrowserTab) -> Text {
  tab.attribute(css(".gauge"), "aria-valuenow") else panic("the gauge has no reading")
}

// These win the first forest, once the river is at 3.
pub const to_first_calf = "up up up up right right right right right up"
pub const from_first_calf = "down down down down down"

pub const canvas = css("#forest")
pub const small_forest = Grid { width: 11, size: 88 }
pub const large_forest = Grid { width: 12, size: 108 }

// Where on the canvas the middle of a tile appears, if its top is drawn at this height. Columns and
// rows are counted from 1, as a player does. The height of dry ground is the one in its chart.
pub fn pixel_of(
  tab: BrowserTab,
  column: Int,
  row: Int,
  height: F64,
  grid: Grid = large_forest,
) -> Point {
  box = tab.bounding_box(canvas)
  seen = project(point(F64(column) - 0.5, F64(row) - 0.5), height)
  Camera.fitting(grid, point(box.width, box.height)).to_canvas(seen)
}

// The same in low relief, in which the maker draws every forest, and the game those with cliffs.
pub fn low_pixel_of(
  tab: BrowserTab,
  column: Int,
  row: Int,
  height: F64,
  grid: Grid = large_forest,
) -> Point {
  pixel_of(tab, column, row, height * water.low_relief, grid: grid)
}

// Water is drawn a little below its level, so that a bank which it has just reached shows a lip.
pub fn water_at(level: Int) -> F64 { F64(level) - 0.35 }

// In low relief, a pixel that's aimed halfway up is on its tile, however high that really is.
pub const any_height = 2.0

pub fn click_at(tab: BrowserTab, pixel: Point) {
  tab.point_at(canvas, pixel.x, pixel.y)
  tab.pointer_down()
  tab.pointer_up()
}

// Presses keys that bring the first forest's river to 3, clicks on the calf and then on the
// channel, and waits for the dialog.
pub fn win_first_forest(tab: BrowserTab, keys: Str) {
  press_all(tab, keys)
  click_at(tab, pixel_of(tab, 8, 3, water_at(3), grid: small_forest))
  click_at(tab, pixel_of(tab, 8, 8, water_at(3), grid: small_forest))
  wait(5s)
}

// Wins the first forest in par, without waiting for the dialog.
pub fn win_by_keys(tab: BrowserTab) { press_all(tab, "w w {to_first_calf} {from_first_calf}") }

// The dialog comes once the dolphins have been seen to swim home.
pub fn wait_for_victory(tab: BrowserTab) {
  expect becomes_true(20s, () => tab.count(css(".victory")) == 1)
}

// The link that Share shows and copies, from its path on. It holds every tile.
pub fn shared_link(tab: BrowserTab) -> Text {
  outwait_repeats()
  tab.click("Share")
  wait(100ms)
  whole = tab.value("Link")
  expect tab.copied() == whole
    and whole.starts_with("http")
    and tab.has_text(css("dialog"), "Copied.")

  // Unlike a press of Done, this can't make the test's next press seem to be a repeat.
  tab.press("escape")
  "/#{whole.cut_text("/#").1 else panic("the link has no fragment")}"
}
