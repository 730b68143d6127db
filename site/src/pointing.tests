import test_tabs { BrowserTab, css }
import ./helpers {
  canvas, click_at, large_forest, link_to, low_pixel_of, message, open_forest, open_game, open_link,
  pixel_of, press_all, small_forest, water_at,
}
import ./picture/space { point }
import ./puzzles/all { puzzles }
import ./rules/helpers as forests

with test_tabs

test "a click swims to the tile that's under the pointer" {
  tab = open_game()
  expect tab.name_of(canvas)
    == "The forest. The mother is at column 3, row 8, and the calf is at column 8, row 3."
  press_all(tab, "w w")
  click_at(tab, pixel_of(tab, 8, 3, water_at(3), grid: small_forest))
  expect tab.name_of(canvas)
    == "The forest. The mother is at column 8, row 3, and the calf is with her."
}

test "a click beyond the calf leaves it waiting, and a click on it collects it" {
  tab = open_game()
  press_all(tab, "w w")
  for column in [7, 9] {
    click_at(tab, pixel_of(tab, column, 3, water_at(3), grid: small_forest))
  }

  expect tab.name_of(canvas)
    == "The forest. The mother is at column 9, row 3, and the calf is at column 8, row 3."
  click_at(tab, pixel_of(tab, 8, 3, water_at(3), grid: small_forest))
  expect tab.name_of(canvas).ends_with("the calf is with her.")
}

test "the swim ends as soon as both are in the channel" {
  tab = open_game()
  press_all(tab, "w w")
  click_at(tab, pixel_of(tab, 8, 3, water_at(3), grid: small_forest))
  click_at(tab, pixel_of(tab, 1, 8, water_at(3), grid: small_forest))
  expect message(tab) == "Mother and calf are home."
  expect not tab.name_of(canvas).contains("column 1, row 8")
}

test "a click out of reach says why, and one beside the forest does nothing" {
  tab = open_game()
  click_at(tab, point(3.0, 3.0))
  expect message(tab) == "Swim to your calf." and tab.count(css(".survey")) == 0
  click_at(tab, pixel_of(tab, 8, 3, water_at(2), grid: small_forest))
  expect message(tab) == "There's no way through to that water."
  expect tab.texts(css(".survey")) == ["A pool at level 2, over ground of height 0."]
}

test "a finger can swim too" {
  tab = open_game()
  pixel = pixel_of(tab, 10, 8, water_at(1), grid: small_forest)
  tab.finger_down(canvas, pixel.x, pixel.y)
  tab.finger_up()
  expect tab.name_of(canvas).contains("mother is at column 10, row 8")
}

test "the keyboard can find out how high a pool is" {
  tab = open_game()
  for key in ["up", "right"] {
    for _ in 0..5 { tab.press("shift+{key}") }
  }

  expect message(tab) == "Column 8, row 3. A pool at level 2, over ground of height 0."
  expect tab.name_of(canvas).contains("mother is at column 3, row 8")
}

// The last forest has pools, dams, branches and currents, and trees that stand in the water.
test "the keyboard reaches every tile, and is told just what the pointer is" {
  set_time_limit(300s)
  puzzle = puzzles[puzzles.size - 1]
  (tab, waters) = (open_forest(puzzle.name), Waters.still(puzzle.start().water))

  // From the south-west corner, it goes along each row and back along the next. One press too many
  // at each end tries the forest's edge.
  for _ in 0..large_forest.width { tab.press("shift+left") }
  for row in reverse 1..=large_forest.rows() {
    is_eastward = row % 2 == 1
    for step in 0..large_forest.width {
      column = if is_eastward { 1 + step } else { large_forest.width - step }
      pixel = pixel_of(tab, column, row, waters.top(forests.at(puzzle.design(), column, row)))
      tab.point_at(canvas, pixel.x, pixel.y)
      told = tab.texts(css(".survey")).join("")
      expect message(tab) == "Column {column}, row {row}. {told}"
      tab.press(if is_eastward { "shift+right" } else { "shift+left" })
    }

    tab.press("shift+up")
  }
}

test "a look starts from the mother again once she or the river has moved" {
  tab = open_game()
  tab.key_down("shift")
  tab.key_down("right")
  tab.key_repeat("right")
  tab.key_up("right")
  tab.key_up("shift")
  expect message(tab) == "Column 5, row 8. The main channel."
  press_all(tab, "up shift+up")
  expect message(tab) == "Column 3, row 6. River, over ground of height 0."
  press_all(tab, "shift+up w")
  expect message(tab) == "Swim to your calf."
  press_all(tab, "shift+left")
  expect message(tab) == "Column 2, row 7. The main channel."
}

// What a click on this tile of the northern row is told.
fn told_at(tab: BrowserTab, column: Int, height: F64) -> Text {
  click_at(tab, low_pixel_of(tab, column, 1, height))
  message(tab)
}

const hollow = "That hollow is dry, because the river can't get into it."

test "a hollow that the river can't reach is promised no water, at any level" {
  set_time_limit(120s)
  var tab = open_link(link_to(forests.design_of("0~M 1 0C 3 1")))
  expect tab.texts(css("#par")) == ["1"] and told_at(tab, 5, 1.0) == hollow
  expect told_at(tab, 2, 1.0) == "That ground is dry. Water at level 2 would cover it."
  expect told_at(tab, 4, 3.0) == "That ground never floods."
  tab.press("w")
  expect told_at(tab, 5, 1.0) == hollow

  tab = open_link(link_to(forests.design_of("0~M 1 0C 3 1", highest_level: 4)))
  expect told_at(tab, 5, 3.0) == "There's no way through to that water."
  expect told_at(tab, 4, 3.0) == "That ground is dry. Water at level 4 would cover it."

  tab = open_link(link_to(forests.design_of("0~M 1 0C 4 2", highest_level: 4)))
  expect told_at(tab, 5, 2.0) == hollow
  tab.press("w")
  expect told_at(tab, 5, 2.0) == hollow
}
