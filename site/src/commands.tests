import test_tabs { BrowserTab, css }
import ./helpers {
  advice_box, canvas, changes, heading, hold, make_copy, message, open_copy, open_game, paint,
  press_all, shown_advice, shown_verdict, small_forest,
}

with test_tabs

// Presses Tab until this control has the focus, and then presses it.
fn reach(tab: BrowserTab, label: Str, key: Str = "enter") {
  for _ in 0..80 {
    if tab.is_focused(label) { return tab.press(key) }
    tab.press("tab")
  }

  panic("the Tab key never reaches {label}")
}

test "a forest is copied, edited and played by the keys alone" {
  set_time_limit(120s)
  tab = open_game()
  tab.press("f")
  reach(tab, "Copy Over the Bank")
  expect tab.is_focused(canvas)
    and message(tab) == "Column 3, row 8. The main channel. The mother is here."
  press_all(tab, "up up up right right right g g g g g space")
  expect message(tab) == "Column 6, row 5. Dry ground of height 1."
    and shown_verdict(tab) == "Par 1"

  // Space presses a button that has the focus, and paints nothing.
  press_all(tab, "left")
  reach(tab, "Starting level 2", key: "space")
  expect message(tab) == "Column 5, row 5. Dry ground of height 2."
  expect shown_verdict(tab) == "Swimming alone wins."
  press_all(tab, "p z")
  expect shown_verdict(tab) == "Par 1"
  press_all(tab, "p w")
  expect (heading(tab), changes(tab)) == ("Copy of Over the Bank", "1")
}

test "each shelf has a key, and the cursor stops at the forest's edge" {
  set_time_limit(120s)
  tab = open_copy("Over the Bank")
  press_all(tab, "down left left left b b b enter c c c space o o o space")
  expect message(tab)
    == "Column 1, row 8. The main channel. The branch closes at level 3. The current runs east. The log is afloat."
  expect tab.attribute("Log", "aria-pressed") == "true"
  press_all(tab, "z z z")
  expect message(tab) == "Column 1, row 8. The main channel." and tab.is_disabled("Undo")
}

test "the game's keys do nothing in the maker, whose own are in the help" {
  set_time_limit(120s)
  tab = open_copy("Over the Bank")
  press_all(tab, "w ?")
  expect tab.has_text(css(".help dl"), "Paint the tile")
  press_all(tab, "escape f")
  tab.click(css(".atlas strong", text: "1. Over the Bank"))
  expect changes(tab) == "0"
}

test "typing advice works no shortcut, and Ctrl+Z or Cmd+Z undoes in the maker and in play" {
  set_time_limit(120s)
  undo = each("ctrl+z", "meta+z")
  tab = open_copy("Over the Bank")
  paint(tab, "Ground of height 1", 6, 5, grid: small_forest)
  expect shown_verdict(tab) == "Par 1"

  // A stray space would now paint the tile back.
  tab.click("Ground of height 2")
  reach(tab, "Advice")
  press_all(tab, "{undo} z i g z a g , space p o p , space g o")
  expect tab.value(advice_box) == "zigzag, pop, go"
  tab.press("enter")
  expect tab.count(css("dialog")) == 0 and shown_verdict(tab) == "Par 1"
  expect tab.attribute("Ground of height 2", "aria-pressed") == "true"

  tab.press(undo)
  expect shown_verdict(tab) == "Par 2"
  press_all(tab, "p w")
  expect (shown_advice(tab), changes(tab)) == ("zigzag, pop, go", "1")
  tab.press(undo)
  expect changes(tab) == "0"
}

test "a key that's held undoes one step, or turns the heights off once" {
  set_time_limit(120s)
  tab = open_game()
  press_all(tab, "w w")
  hold(tab, "z")
  expect changes(tab) == "1"

  make_copy(tab, "Over the Bank")
  press_all(tab, "n m")
  expect tab.attribute("Show heights", "aria-pressed") == "true"
  expect tab.attribute("Sound", "aria-pressed") == "false"
  hold(tab, "n")
  expect tab.attribute("Show heights", "aria-pressed") == "false"

  for column in [6, 5] {
    paint(tab, "Ground of height 1", column, 5, grid: small_forest)
  }

  hold(tab, "z")
  expect shown_verdict(tab) == "Par 1"
  tab.press("z")
  expect shown_verdict(tab) == "Par 2"
}

// Each row of the keys in How to play.
fn keys_in_help(tab: BrowserTab) -> List<Text> {
  tab.press("?")
  (labels, keys) = (tab.texts(css(".help dt")), tab.texts(css(".help dd")))
  tab.press("escape")
  List.filled_by(labels.size, at => "{labels[at]}: {keys[at]}")
}

test "How to play lists the keys in order, in play and in the maker" {
  set_time_limit(120s)
  tab = open_game()
  expect keys_in_help(tab) == [
    "Swim north: ↑",
    "Swim south: ↓",
    "Swim west: ←",
    "Swim east: →",
    "Raise the river: W",
    "Lower the river: S",
    "Undo: Z",
    "Undo: Ctrl Z",
    "Start over: R",
    "Ask for a hint: H",
    "Choose a forest: F",
    "Show or hide heights: N",
    "Sound on or off: M",
    "How to play: ?",
    "Look north: Shift ↑",
    "Look south: Shift ↓",
    "Look west: Shift ←",
    "Look east: Shift →",
  ]
  make_copy(tab, "Over the Bank")
  expect keys_in_help(tab) == [
    "Move north: ↑",
    "Move south: ↓",
    "Move west: ←",
    "Move east: →",
    "Paint the tile: Space",
    "Next ground: G",
    "Next branch: B",
    "Next current: C",
    "Next thing to put on it: O",
    "Undo: Z",
    "Undo: Ctrl Z",
    "Play: P",
    "Choose a forest: F",
    "Show or hide heights: N",
    "Sound on or off: M",
    "How to play: ?",
  ]
}
