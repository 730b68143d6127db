import test_tabs { BrowserTab, TestColor, css, wait }
import ../helpers {
  advice_box, any_height, canvas, give_name, heading, link_to, listed, low_pixel_of, message,
  open_copy, open_game, open_list, paint, shown_verdict, small_forest, wait_for_verdict,
  win_first_forest,
}
import ../picture/space { point }
import ../rules/helpers as forests

with test_tabs

// What the maker says of a tile.
fn told(tab: BrowserTab, column: Int, row: Int) -> Text {
  pixel = low_pixel_of(tab, column, row, any_height)
  tab.point_at(canvas, pixel.x, pixel.y)
  message(tab).cut_text(". ").1 else ""
}

test "the verdict follows each edit and each undo, and the picture has the starting water" {
  set_time_limit(120s)
  tab = open_copy("Over the Bank")
  expect shown_verdict(tab) == "Par 2" and tab.is_disabled("Undo")
  paint(tab, "Ground of height 1", 6, 5, grid: small_forest)
  expect shown_verdict(tab) == "Par 1"
  tab.click("Starting level 2")
  expect shown_verdict(tab) == "Swimming alone wins."
  for _ in 0..2 { tab.click("Undo") }
  expect shown_verdict(tab) == "Par 2" and tab.is_disabled("Undo")

  // This is just above the bed of the calf's pool, so it's on that tile with or without the water.
  hollow = low_pixel_of(tab, 7, 3, 0.5, grid: small_forest)
  wait(1s)
  expect tab.color_at(css(".layer-ground"), hollow.x, hollow.y).b > 180
  tab.click("Highest level 2")
  expect shown_verdict(tab) == "The calf would start stranded."
  wait(1s)
  expect tab.color_at(css(".layer-ground"), hollow.x, hollow.y).b < 110
}

test "a forest that can't be won is saved, and can't be played until it's mended" {
  set_time_limit(120s)
  tab = open_copy("The Dam")
  expect shown_verdict(tab) == "Par 7" and tab.is_enabled("Play")
  paint(tab, "Nothing on it", 6, 6)
  expect tab.texts(css("#verdict")) == ["Checking…"] and tab.is_disabled("Play")
  expect shown_verdict(tab) == "There's no way to win." and tab.is_disabled("Play")
  tab.reload()
  expect listed(tab) == ["Copy of The Dam: There's no way to win."]
    and tab.is_disabled("Play Copy of The Dam")
  tab.click("Edit Copy of The Dam")
  paint(tab, "Log", 6, 6)
  expect shown_verdict(tab) == "Par 7"
}

fn has_warning(tab: BrowserTab, column: Int, row: Int) -> Bool {
  badge = low_pixel_of(tab, column, row, any_height, grid: small_forest) + point(-8.0, -36.0)
  tab.color_at(css(".layer-life"), badge.x, badge.y) == TestColor { r: 224, g: 64, b: 42, a: 255 }
}

test "a ring is marked until it's broken" {
  set_time_limit(120s)
  tab = open_copy("Driftwood")
  paint(tab, "Current to the north", 10, 5, grid: small_forest)
  expect shown_verdict(tab) == "Arrows run in a ring, at column 10, row 5."
  wait(1s)
  expect has_warning(tab, 10, 5) and not has_warning(tab, 9, 4)
  paint(tab, "Current to the east", 10, 5, grid: small_forest)
  expect shown_verdict(tab) == "Par 4"
  wait(1s)
  expect not has_warning(tab, 10, 5)
}

test "an edit that's refused gives its reason, and changes nothing" {
  set_time_limit(120s)
  tab = open_copy("Under the Boughs")
  paint(tab, "Ground of height 1", 4, 6, grid: small_forest)
  expect message(tab)
    == "A branch at 2 would be too close to ground of height 1. It has to be at least two above."
  paint(tab, "Tree", 9, 2, grid: small_forest)
  expect message(tab) == "That would remove the calf. Put the calf on another tile first."
  tab.click("Highest level 2")
  expect message(tab) == "The river can't start at 3 if its highest level is 2."
  expect shown_verdict(tab) == "Par 4" and tab.is_disabled("Undo")
}

test "a fourth log is taken, and a fifth isn't" {
  set_time_limit(120s)
  tab = open_copy("The Great Flood")
  paint(tab, "Log", 10, 2)
  expect shown_verdict(tab) == "Par 12" and message(tab).contains("The log")
  paint(tab, "Log", 11, 2)
  expect message(tab) == "A forest has at most 4 logs. Take one away first."
}

test "a score doesn't count once the forest differs, and is back if that's undone" {
  set_time_limit(120s)
  tab = open_copy("Over the Bank")
  give_name(tab, "Copy of Over the Bank", "The Dam")
  wait_for_verdict()
  tab.click("Play")
  win_first_forest(tab, "w w")
  tab.click(css(".victory .primary"))
  wait(2s)
  paint(tab, "Ground of height 1", 6, 5, grid: small_forest)
  expect listed(tab) == ["The Dam: Par 1"] and tab.count(css(".earned")) == 0
  tab.press("escape")
  tab.click("Undo")
  expect listed(tab) == ["The Dam: Best 2, par 2"]
}

test "a quick drag paints every tile on its way, and one Undo takes it all back" {
  set_time_limit(120s)
  tab = open_game()
  tab.click("Forests")
  tab.click("New forest")
  tab.click("Ground of height 4")
  (from, to) = (low_pixel_of(tab, 2, 5, any_height), low_pixel_of(tab, 11, 5, any_height))
  if each(false, true) {
    tab.finger_down(canvas, from.x, from.y)
    tab.finger_move(canvas, to.x, to.y)
    tab.finger_up()
  } else {
    tab.point_at(canvas, from.x, from.y)
    tab.pointer_down()
    tab.point_at(canvas, to.x, to.y)
    tab.pointer_up()
  }

  (high, low) = ("Dry ground of height 4.", "Dry ground of height 1.")
  for column in 2..=11 { expect told(tab, column, 5) == high }
  for (column, row) in [(1, 5), (12, 5), (6, 4), (6, 6)] { expect told(tab, column, row) == low }
  tab.click("Undo")
  expect told(tab, 2, 5) == low and told(tab, 11, 5) == low and tab.is_disabled("Undo")
}

test "a dolphin that's dragged over a log and a tree leaves them there" {
  set_time_limit(120s)
  tab = open_copy("The Dam")
  tab.click("Mother")
  (from, to) = (low_pixel_of(tab, 3, 6, any_height), low_pixel_of(tab, 8, 6, any_height))
  tab.point_at(canvas, from.x, from.y)
  tab.pointer_down()
  tab.point_at(canvas, to.x, to.y)
  tab.pointer_up()
  expect told(tab, 8, 6).ends_with("The mother is here.") and told(tab, 6, 9) == "The main channel."
  expect told(tab, 6, 6).contains("The log") and told(tab, 4, 6).contains("the tree")
}

test "two tabs that edit one forest see each other's edits, and Undo erases none of the other's" {
  set_time_limit(120s)
  first = open_copy("The Dam")
  paint(first, "Tree", 2, 2)
  wait(200ms)
  second = open_game()
  wait(200ms)
  expect heading(second) == "Copy of The Dam"
  paint(second, "Tree", 3, 2)
  wait(200ms)
  expect first.is_disabled("Undo")
  paint(first, "Tree", 4, 2)
  first.click("Undo")
  wait(200ms)
  for tab in [first, second] {
    expect [2, 3, 4].map(column => told(tab, column, 2).contains("tree")) == [true, true, false]
  }

  expect first.is_disabled("Undo")
}

test "random presses never break the maker" {
  set_time_limit(120s)
  open_copy("The Keystone").run_random_steps(40)
}

test "a verdict that's overtaken by another edit is never shown" {
  set_time_limit(120s)
  tab = open_copy("The Dam")
  wait_for_verdict()
  paint(tab, "Nothing on it", 6, 6)

  // By now its search has begun, and has yet to answer.
  wait(85ms)
  expect tab.texts(css("#verdict")) == ["Checking…"]
  always(
    () => not tab.has_text(css("#verdict"), "no way"),
    () => {
      paint(tab, "Log", 7, 6)
      wait(1s)
    },
  )
  expect shown_verdict(tab) == "Par 7"
}

test "a tree in front of the tile that's being edited can be seen through" {
  set_time_limit(120s)
  tab = open_copy("The Dam")
  tab.set_reduced_motion(true)
  behind = low_pixel_of(tab, 9, 5, 3.0)
  wait(1s)
  expect tab.color_at(css(".layer-life"), behind.x, behind.y).a == 255
  _ = told(tab, 9, 5)
  wait(1s)
  expect tab.color_at(css(".layer-life"), behind.x, behind.y).a < 160
}

test "a forest of cliffs is drawn by the pointer, tile for tile" {
  set_time_limit(300s)
  tab = open_game()
  tab.click("Forests")
  tab.click("New forest")
  tab.click("Ground of height 4")
  tab.point_at(canvas, low_pixel_of(tab, 1, 1, 1.0).x, low_pixel_of(tab, 1, 1, 1.0).y)
  tab.pointer_down()
  for row in 1..=9 {
    for column in if row % 2 == 1 { [1, 12] } else { [12, 1] } {
      pixel = low_pixel_of(tab, column, row, 1.0)
      tab.point_at(canvas, pixel.x, pixel.y)
    }
  }

  tab.pointer_up()
  expect shown_verdict(tab) == "There's no main channel."
  wanted = forests.two_logs()
  for tile, cell in wanted.cells {
    (column, row) = (tile % 12 + 1, tile / 12 + 1)
    if cell.ground != :land(4) { paint(tab, words.brush(:ground(cell.ground)), column, row) }
    if cell.current is not none { paint(tab, words.brush(:current(cell.current)), column, row) }
    if cell.thing != :nothing { paint(tab, words.brush(:thing(cell.thing)), column, row) }
  }

  tab.click("Highest level 2")
  expect shown_verdict(tab) == "Par 1"
  tab.click("Share")
  expect tab.value("Link").ends_with(link_to(wanted, name: "New forest"))
}

test "if the browser can't save an edit, the player is told" {
  set_time_limit(120s)
  tab = open_copy("The Dam")
  wait(200ms)
  tab.set_storage_full(true)
  paint(tab, "Nothing on it", 6, 6)
  expect shown_verdict(tab) == "There's no way to win."
  expect tab.has_text(test_tabs.role(:alert), "Your changes couldn't be saved on this device.")
}

// Types into the open dialog's box and presses Enter, and gives any refusal.
fn submit(tab: BrowserTab, box: Str, typed: Str) -> List<Text> {
  tab.type(box, typed)
  tab.press_in(box, "enter")
  tab.texts(css("dialog .trouble"))
}

test "a name or advice that was refused is gone when its dialog is opened again" {
  set_time_limit(120s)
  name = "Copy of Over the Bank"
  tab = open_copy("Over the Bank")
  for (button, box, too_long, refusal, saved) in [
    ("Rename {name}", "Name", 41, "A name has 1 to 40 characters.", name),
    ("Advice", advice_box, 201, "Advice has at most 200 characters. That was 201.", ""),
  ] {
    tab.click(button)
    expect submit(tab, box, "a".repeat(too_long)) == [refusal]
    tab.press("escape")
    tab.click(button)
    expect tab.value(box) == saved and tab.count(css("dialog .trouble")) == 0
    tab.press("escape")
  }

  tab.click("Rename {name}")
  expect submit(tab, "Name", " Mine ").is_empty() and tab.count(css("dialog")) == 0
  wait(200ms)
  tab.reload()
  open_list(tab)
  tab.click("Rename Mine")
  expect tab.value("Name") == "Mine"
}
