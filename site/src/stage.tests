// These read the canvases back, and compare them with what the charts say by hand.
import test_tabs { BrowserTab, TestColor, css, wait }
import ./helpers {
  canvas, large_forest, link_to, low_pixel_of, open_forest, open_game, open_link, paint, pixel_of,
  press_all, small_forest, water_at,
}
import ./puzzles/all { puzzles }
import ./rules/helpers as forests

with test_tabs

fn color_in(tab: BrowserTab, layer: Layer, pixel: Point) -> TestColor {
  tab.color_at(css(".layer-{layer.name}"), pixel.x, pixel.y)
}

// Gives ~ for each tile of the row that looks like river, o for a pool, and . for dry ground.
fn water_in_row(tab: BrowserTab, row: Int, height: F64) -> Text {
  List
    .filled_by(large_forest.width, at => {
      color = color_in(tab, :ground, pixel_of(tab, at + 1, row, height))
      if color.b <= color.r + 20 { "." } else if color.b > color.g + 25 { "o" } else { "~" }
    })
    .join("")
}

// The color just above the middle of a tile, which is where a dolphin's or a log's body is.
fn body_at(tab: BrowserTab, column: Int, row: Int, height: F64) -> TestColor {
  color_in(tab, :life, pixel_of(tab, column, row, height + 0.4))
}

fn is_pink(color: TestColor) -> Bool { color.a == 255 and color.r > 200 and color.b > color.g }
fn is_brown(color: TestColor) -> Bool { color.a == 255 and color.r > color.g > color.b }

test "the water is drawn where it stands, and a dammed pool has its own color" {
  tab = open_forest("The Dam")
  wait(1s)
  expect water_in_row(tab, 2, water_at(2)) == "..~~~.~~~..."
  press_all(tab, "w")
  wait(2s)
  expect water_in_row(tab, 2, water_at(3)) == "..~~~~~~~~.."
  press_all(tab, "s s")
  wait(2s)

  // This height is between the river's and the pool's, so it finds both.
  expect water_in_row(tab, 2, 1.2) == "..~~..ooo..."
  press_all(tab, "r")
  wait(1s)
  expect water_in_row(tab, 2, water_at(2)) == "..~~~.~~~..."
}

test "the log and the dolphins are drawn on their tiles" {
  tab = open_forest("The Keystone")
  wait(1s)
  expect is_brown(body_at(tab, 2, 6, 2.0)) and not is_brown(body_at(tab, 4, 6, 1.0))
  expect is_pink(body_at(tab, 6, 9, water_at(2))) and is_pink(body_at(tab, 3, 3, water_at(2)))
  press_all(tab, "left left up up w s s")
  wait(4s)
  expect is_brown(body_at(tab, 4, 6, 1.0)) and not is_brown(body_at(tab, 2, 6, 2.0))
  expect is_pink(body_at(tab, 4, 7, water_at(1))) and not is_pink(body_at(tab, 6, 9, water_at(2)))
}

// How many of these pixels are the pale blue of the channel's edge and label.
fn channel_ink(tab: BrowserTab, from: Point, step: Point, count: Int) -> Int {
  List
    .filled_by(count, at => color_in(tab, :life, from + step * F64(at)))
    .count(color => color.a > 230 and 200 < color.r < 240 and color.g > 230 and color.b > 240)
}

test "at every level the channel has an edge against other water, and its name is on it" {
  set_time_limit(120s)
  tab = open_forest("Over the Bank")
  tab.set_reduced_motion(true)
  for surface in [water_at(1), water_at(2), water_at(3)] {
    wait(2s)
    inlet = pixel_of(tab, 4, 6, surface, grid: small_forest)
    south_of_inlet = pixel_of(tab, 4, 7, surface, grid: small_forest)
    label = pixel_of(tab, 7, 8, surface, grid: small_forest)
    down = point(0.0, 1.0)
    expect channel_ink(tab, inlet + down * 15.0, down, 20) >= 2
    expect channel_ink(tab, south_of_inlet + down * 15.0, down, 20) == 0
    expect channel_ink(tab, label, point(2.0, 0.14), 30) >= 5
    press_all(tab, "w")
  }
}

// The colors along a line on the water, between two places that are measured in tiles.
fn colors_along(tab: BrowserTab, from: Point, to: Point, height: F64) -> List<TestColor> {
  box = tab.bounding_box(canvas)
  camera = Camera.fitting(large_forest, point(box.width, box.height))
  steps = ((to - from).length() * 40.0).to_int_clamped(1, 400)
  List.filled_by(steps, step => {
    place = from.toward(to, F64(step) / F64(steps))
    color_in(tab, :life, camera.to_canvas(space.project(place, height)))
  })
}

const label_ink = TestColor { r: 230, g: 251, b: 255, a: 255 }
const arrow_ink = TestColor { r: 255, g: 255, b: 255, a: 255 }

test "the channel's label is whole and clear of a current's arrows, in the maker and in play" {
  set_time_limit(120s)
  tab = open_game()
  tab.set_reduced_motion(true)
  tab.click("Forests")
  tab.click("New forest")
  for column in 7..=10 { paint(tab, "Current to the east", column, 9) }
  for height in [water_at(1) * water.low_relief, water_at(1)] {
    wait(1s)
    (beak, label) = (
      colors_along(tab, point(2.9, 8.5), point(3.3, 8.5), height),
      colors_along(tab, point(3.3, 8.5), point(5.9, 8.5), height),
    )
    arrows = colors_along(tab, point(5.9, 8.5), point(10.0, 8.5), height)
    expect not beak.has(label_ink) and label.count(color => color == label_ink) >= 10
    expect not arrows.has(label_ink) and arrows.count(color => color == arrow_ink) >= 4
    tab.press("p")
  }
}

test "where all of the channel has arrows, they run between the label's words" {
  set_time_limit(120s)
  (arrow, along, across) =
    each((">", point(0.3, 0.0), point(0.0, 0.32)), ("v", point(0.0, 0.3), point(0.29, 0.0)))
  design = forests.design_of("0~M 1 0C\n1 1 1\n1 0~{arrow} 1\n1 1 1")
  tab = open_link(link_to(design))
  tab.resize(1920, 1200)
  tab.set_reduced_motion(true)
  wait(1s)
  lines = [-1.0, -0.5, 0.0, 0.5, 1.0].map(side => {
    middle = point(1.5, 2.5) + across * side
    colors_along(tab, middle - along * 0.7, middle + along * 0.7, water_at(1) * water.low_relief)
  })

  expect lines.map(line => line.has(label_ink)) == [true, false, false, false, true]
  expect lines[2].has(arrow_ink)
}

// The colors of the mother, a log and the calf, with two rows of this tile just south of them.
fn colors_behind(tile: Str) -> List<TestColor> {
  row = "{tile} {tile} {tile} {tile} {tile} 1 {tile} {tile}"
  design = forests.design_of("0 0 0 0 0 1 0\n0~ 0M 0o 0 0 1 0C\n{row}\n{row}")
  tab = open_link(link_to(design))
  tab.set_reduced_motion(true)
  wait(1s)
  colors = [2, 3, 7].map(
    column => color_in(tab, :life, low_pixel_of(tab, column, 2, water_at(1)) - point(0.0, 4.0))
  )
  tab.close()
  colors
}

test "no tree hides a dolphin or a log, on ground of any height" {
  set_time_limit(120s)
  in_the_open = colors_behind("0")
  expect is_pink(in_the_open[0]) and is_brown(in_the_open[1]) and is_pink(in_the_open[2])
  for tile in ["0T", "2T", "4T"] { expect colors_behind(tile) == in_the_open }
}

test "pointing at Raise shows where the log would stop" {
  tab = open_forest("The Keystone")
  end = pixel_of(tab, 4, 8, water_at(2)) + point(12.0, 0.0)
  wait(1s)
  expect color_in(tab, :life, end).a < 200
  tab.hover("Raise the river")
  wait(1s)
  ghost = color_in(tab, :life, end)
  expect ghost.a > 200 and ghost.r > ghost.g > ghost.b
}

test "a refusal marks the dolphin that it's about, and a hint marks its tile" {
  tab = open_forest("The Keystone")
  badge = point(-7.0, -34.0)
  press_all(tab, "s")
  wait(1s)
  red = TestColor { r: 224, g: 64, b: 42, a: 255 }
  expect color_in(tab, :life, pixel_of(tab, 3, 3, water_at(2)) + badge) == red
  expect color_in(tab, :life, pixel_of(tab, 6, 9, water_at(2)) + badge) != red

  press_all(tab, "h")
  wait(1s)
  gold = TestColor { r: 255, g: 216, b: 102, a: 255 }
  expect color_in(tab, :life, pixel_of(tab, 4, 7, water_at(2)) + point(23.0, 0.0)) == gold
}

test "a current's arrows point the way that it runs" {
  tab = open_forest("The Keystone")
  wait(1s)
  (eastward, to_tip) = (pixel_of(tab, 3, 6, 2.0), point(20.0, 1.0))
  expect color_in(tab, :life, eastward + to_tip).a > 100
  expect color_in(tab, :life, eastward - to_tip).a == 0
}

test "a branch's tag is red only while the branch closes the way" {
  tab = open_forest("Held Fast")
  rim = pixel_of(tab, 7, 5, 4.0) + point(-8.0, 0.0)
  wait(1s)
  expect color_in(tab, :life, rim) == TestColor { r: 200, g: 64, b: 46, a: 255 }
  press_all(tab, "s")
  wait(2s)
  expect color_in(tab, :life, rim) == TestColor { r: 255, g: 246, b: 220, a: 255 }
}

test "only the water in reach is dotted" {
  tab = open_forest("The Keystone")
  tab.set_reduced_motion(true)
  wait(1s)
  expect color_in(tab, :life, pixel_of(tab, 8, 7, water_at(2))).a > 120
  expect color_in(tab, :life, pixel_of(tab, 8, 3, water_at(2))).a < 120
}

test "the tile that's looked at is lit, though the pointer was left on another" {
  tab = open_forest("The Keystone")
  tab.set_reduced_motion(true)
  pointed = pixel_of(tab, 8, 7, water_at(2)) + point(15.0, 10.0)
  looked = pixel_of(tab, 9, 7, water_at(2)) + point(15.0, 10.0)
  tab.point_at(canvas, pointed.x, pointed.y)
  wait(1s)
  expect color_in(tab, :life, pointed).a > 40 and color_in(tab, :life, looked).a == 0
  press_all(tab, "shift+up shift+up shift+right shift+right shift+right")
  wait(1s)
  expect color_in(tab, :life, pointed).a == 0 and color_in(tab, :life, looked).a > 40
}

// Whether a digit's ink lies toward the north-west corner of a tile. It's white on water, and dark
// on dry ground.
fn has_digit(tab: BrowserTab, middle: Point, is_wet: Bool) -> Bool {
  (r, g, b) = if is_wet { (255, 255, 255) } else { (51, 48, 28) }
  for y in [-12.0, -8.0, -16.0] {
    for x in [-14.0, -12.0, -17.0, -13.0, -15.0, -16.0, -11.0] {
      color = color_in(tab, :life, middle + point(x, y))
      gap = (color.r - r).abs() + (color.g - g).abs() + (color.b - b).abs()
      if color.a > 240 and gap < 24 { return true }
    }
  }

  false
}

test "the heights include the ground under the tree where the calf's pool drains" {
  tab = open_forest("The Keystone")
  tab.set_reduced_motion(true)
  gap = pixel_of(tab, 4, 5, water_at(2))
  wait(1s)
  expect not has_digit(tab, gap, true)
  press_all(tab, "n")
  wait(1s)
  expect has_digit(tab, gap, true)
}

test "the heights have a number on every tile that the river can cover" {
  set_time_limit(300s)
  puzzle = puzzles[each(0..puzzles.size)]
  (tab, start) = (open_forest(puzzle.name), puzzle.start().water)
  grid = start.forest.grid
  tab.set_reduced_motion(true)
  press_all(tab, "n")
  wait(1s)
  box = tab.bounding_box(canvas)
  camera = Camera.fitting(grid, point(box.width, box.height))
  var highest = copy start
  while highest.level < puzzle.highest_level { highest = highest.raised() }
  for tile in 0..grid.size {
    middle = camera.to_canvas(guides.spot_of(Waters.still(start), tile))
    if highest.is_wet(tile) { expect has_digit(tab, middle, start.is_wet(tile)) }
  }
}

test "the undergrowth of one forest doesn't stay on in the next" {
  tab = open_forest("Over the Bank")
  wait(1s)

  // These tiles have a height of 3, and their bushes stand above that.
  bushes = [3, 4, 5].map(column => pixel_of(tab, column, 2, 4.3, grid: small_forest))
  expect bushes.any(pixel => color_in(tab, :undergrowth, pixel).a > 0)

  // Nothing grows there in The Keystone.
  press_all(tab, "f")
  tab.click(css(".atlas strong", text: "8. The Keystone"))
  wait(1s)
  expect bushes.all(pixel => color_in(tab, :undergrowth, pixel).a == 0)
}
