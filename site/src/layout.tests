// How the page fits windows of different sizes. site/style.css says which layout each one gets.
import test_tabs { BoundingBox, BrowserTab, css, wait }
import ./helpers {
  advice_box, canvas, give_advice, give_name, link_to, make_copy, open_copy, open_forest, open_game,
  open_link, outwait_repeats, paint, pixel_of, press_all, shown_advice, shown_verdict, small_forest,
  wait_for_verdict, water_at, win_by_keys, win_first_forest,
}
import ./rules/helpers as forests

with test_tabs

// Each is a width and a height, in pixels.
const smallest_window = (320, 256)
const narrow_phone = (320, 640)
const small_phone = (360, 640)
const phone = (390, 780)
const tall_phone = (390, 800)
const small_sideways_phone = (568, 320)
const sideways_phone = (844, 390)
const netbook = (1024, 600)
const laptop = (1280, 800)

// This is a small laptop's window, with the screen scaled up by a quarter.
const scaled_laptop = (1093, 490)

// The room that README.md promises the forest in any window.
const least_width = 220.0
const least_height = 180.0

const panels = ".heading, .controls, .tools"
const longest_name = "W".repeat(40)
const longest_advice = "W".repeat(200)

// Resizes the window, and gives its box.
fn resize(tab: BrowserTab, size: (Int, Int)) -> ignorable BoundingBox {
  tab.resize(size.0, size.1)
  BoundingBox { x: 0.0, y: 0.0, width: F64(size.0), height: F64(size.1) }
}

fn box_of(tab: BrowserTab, selector: Str) -> BoundingBox { tab.bounding_box(css(selector)) }

fn is_inside(inner: BoundingBox, outer: BoundingBox) -> Bool {
  outer.x <= inner.x
    and inner.x + inner.width <= outer.x + outer.width
    and outer.y <= inner.y
    and inner.y + inner.height <= outer.y + outer.height
}

// Each of these checks everything that its selector matches.
fn check_inside(tab: BrowserTab, selector: Str, outer: BoundingBox) {
  for box in boxes_of(tab, selector) { expect is_inside(box, outer) }
}

fn check_clear_of(tab: BrowserTab, selector: Str, other: Str) {
  taken = box_of(tab, other)
  for box in boxes_of(tab, selector) { expect not box.overlaps(taken) }
}

fn check_no_sideways_scroll(tab: BrowserTab, selector: Str) {
  expect not tab.overflows_horizontally(css(selector))
}

// A check of no boxes would pass whatever the layout.
fn boxes_of(tab: BrowserTab, selector: Str) -> List<BoundingBox> {
  boxes = tab.bounding_boxes(css(selector))
  expect not boxes.is_empty()
  boxes
}

// The forest has this much room, and the page needn't scroll sideways for it.
fn check_room(tab: BrowserTab, width: F64 = least_width, height: F64 = least_height) {
  forest = tab.bounding_box(canvas)
  expect forest.width >= width and forest.height >= height
  check_no_sideways_scroll(tab, "html")
}

fn open_with_longest_name(original: Str) -> BrowserTab {
  tab = open_copy(original)
  give_name(tab, "Copy of {original}", longest_name)
  tab
}

test "the forest and the controls share the window without overlapping" {
  tab = open_forest("The Keystone")
  window = resize(tab, each(phone, small_phone, sideways_phone, netbook))
  check_room(tab, width: 340.0, height: 220.0)
  check_clear_of(tab, "button", "#forest")
  check_inside(tab, "button", window)
}

test "the maker fits a window of any shape, and every button can be pressed" {
  set_time_limit(120s)
  tab = open_with_longest_name("The Dam")
  window = resize(tab, each(phone, narrow_phone, sideways_phone, netbook))
  check_room(tab, width: 320.0, height: 220.0)
  check_no_sideways_scroll(tab, ".heading, .shelves, .shelf button, .actions")
  always_in_view = ".actions button, .tools button, #verdict"
  check_clear_of(tab, always_in_view, "#forest")
  check_inside(tab, always_in_view, window)
  for button in ["Main channel", "Calf", "Starting level 1"] {
    tab.click(button)
    expect tab.attribute(button, "aria-pressed") == "true"
  }
}

test "a small, wide window has room for the forest, in play and in the maker" {
  set_time_limit(120s)
  tab = if each(false, true) { open_copy("Over the Bank") } else { open_game() }
  for size in [
    (390, 380),
    (412, 400),
    (360, 340),
    smallest_window,
    (520, 500),
    small_sideways_phone,
  ] {
    resize(tab, size)
    check_room(tab)
    tab.click("How to play")
    expect tab.count(css(".help")) == 1
    tab.press("escape")
  }
}

type Showing = longest_advice | maker | win

// The sizes are the smallest allowed, and those on both sides of each change of layout.
test "in every window the forest has room, and every button is clear and within its width" {
  set_time_limit(300s)
  tab = open_with_longest_name("Over the Bank")
  give_advice(tab, longest_advice)
  wait_for_verdict()
  match each(Showing.longest_advice, Showing.maker, Showing.win) {
    :longest_advice => press_all(tab, "p shift+up")
    :maker => paint(tab, "Branch at 2", 2, 2, grid: small_forest)
    :win => {
      tab.press("p")
      win_by_keys(tab)
    }
  }

  for width in [320, 390, 480, 555, 556, 602, 603, 626, 627, 1280] {
    for height in [256, 380, 480, 481, 555, 701] {
      window = resize(tab, (width, height))
      check_room(tab)
      check_no_sideways_scroll(tab, ".heading, .shelves, .message-bar")
      check_clear_of(tab, panels, "#forest")
      check_clear_of(tab, "button", ".message")
      for box in boxes_of(tab, "button") {
        expect 0.0 <= box.x and box.x + box.width <= window.width
      }
    }
  }
}

test "a window that has room for the forest beside the panel keeps it there" {
  set_time_limit(120s)
  is_maker = each(false, true)
  tab = if is_maker { open_copy("Over the Bank") } else { open_game() }
  for (size, in_play, in_maker) in [
    (tall_phone, 390, 390),
    ((556, 481), 220, 220),
    ((603, 320), 221, 220),
    ((667, 320), 285, 261),
    (laptop, 928, 928),
  ] {
    window = resize(tab, size)
    expect tab.bounding_box(canvas).width.round() == F64(if is_maker { in_maker } else { in_play })
    expect box_of(tab, "main").height == window.height
  }
}

test "in the smallest window, a forest is won by clicks alone, and its copy is painted" {
  set_time_limit(120s)
  tab = open_game()
  resize(tab, smallest_window)
  for _ in 0..2 { tab.click("Raise the river") }
  win_first_forest(tab, "")
  expect tab.texts(css(".summary")) == ["2 changes. It can't be done in fewer."]
  tab.click("Next forest")
  outwait_repeats()
  make_copy(tab, "Over the Bank")
  outwait_repeats()
  paint(tab, "Ground of height 1", 6, 5, grid: small_forest)
  expect shown_verdict(tab) == "Par 1"
}

test "what's said about a tile isn't cut off in a short window" {
  tab = open_game()
  resize(tab, scaled_laptop)
  pool = pixel_of(tab, 8, 3, water_at(2), grid: small_forest)
  tab.point_at(canvas, pool.x, pool.y)
  check_inside(tab, ".survey", box_of(tab, ".heading"))
}

test "the news of a win doesn't run off a small phone that's held sideways" {
  set_time_limit(120s)
  tab = open_game()
  resize(tab, small_sideways_phone)
  win_by_keys(tab)
  check_inside(tab, ".message", box_of(tab, "main"))
}

// The heights are on both sides of those at which the layout changes. This forest has long advice,
// and there's much to be said of its log's tile.
test "in a window of any shape, the message and the survey can be read in full" {
  set_time_limit(300s)
  width = each(320, 568, 760, 1280)
  tab = open_forest("The Keystone")
  for height in [320, 480, 481, 540, 700, 701, 900] {
    resize(tab, (width, height))
    log = pixel_of(tab, 2, 6, 2.0)
    tab.point_at(canvas, log.x, log.y)
    if tab.is_visible(css(".survey")) { check_inside(tab, ".survey", box_of(tab, ".heading")) }
    for keys in ["s", "shift+up shift+up shift+up shift+left shift+left shift+left shift+left"] {
      press_all(tab, keys)
      check_inside(tab, ".message", box_of(tab, "main"))
      check_clear_of(tab, panels, ".message")
    }
  }
}

test "the longest name and advice can be read, and leave the forest and its buttons in view" {
  set_time_limit(120s)
  tab = open_link(link_to(forests.copy_of("The Dam"), name: longest_name, advice: longest_advice))
  tab.click("Keep")
  window = resize(tab, each(tall_phone, small_phone, sideways_phone, laptop))
  expect shown_advice(tab) == longest_advice
  check_no_sideways_scroll(tab, ".heading, .advice")

  // Scrolling takes it from its first line to its last.
  heading = box_of(tab, ".heading")
  expect box_of(tab, ".advice").y >= heading.y
  tab.scroll_by(css(".heading"), 0.0, 1000.0)
  advice = box_of(tab, ".advice")
  last_line = BoundingBox { ..advice, y: advice.y + advice.height - 20.0, height: 20.0 }
  expect is_inside(last_line, heading)

  check_room(tab, height: 220.0)
  check_inside(tab, ".heading, #forest, .tide", window)
  check_clear_of(tab, "#forest, .tide", ".heading")
}

// If they were run together, both words would fit on one line.
test "the spaces inside advice are shown as they were saved" {
  set_time_limit(120s)
  heights = [1, 150].map(spaces => {
    tab = open_link(link_to(forests.copy_of("The Dam"), advice: "Wait.{" ".repeat(spaces)}Go."))
    box_of(tab, ".advice").height
  })

  expect heights[1] > 1.5 * heights[0]
}

test "the question about deleting the longest name fits the smallest window" {
  set_time_limit(120s)
  tab = open_with_longest_name("Over the Bank")
  resize(tab, smallest_window)
  tab.click("Forests")
  tab.click("Delete {longest_name}")
  check_no_sideways_scroll(tab, "html, dialog")
}

fn check_answers_in_view(tab: BrowserTab, window: BoundingBox) {
  for box in boxes_of(tab, "dialog p, dialog button") { expect box.y + box.height < window.height }
}

test "on a phone, neither a long paste nor the longest link pushes a dialog's answer out of view" {
  set_time_limit(120s)
  tab = open_copy("Over the Bank")
  give_name(tab, "Copy of Over the Bank", "🐬".repeat(40))
  window = resize(tab, tall_phone)
  tab.click("Advice")
  tab.paste(advice_box, "Go low. ".repeat(500))
  tab.press("enter")
  check_answers_in_view(tab, window)
  tab.click("Cancel")

  give_advice(tab, "🐬".repeat(200))
  wait_for_verdict()
  tab.click("Share")
  wait(100ms)
  expect box_of(tab, "dialog h2").y > 0.0
  check_answers_in_view(tab, window)
}
