import test_tabs { BoundingBox, css, open_tab, wait }
import ./helpers { canvas, large_forest, open_forest, open_game, pixel_of, press_all, small_forest }

test "the forest is drawn in the middle of the canvas" with test_tabs {
  tab = open_tab("/")
  wait(100ms)
  box = tab.bounding_box(css("#forest"))
  expect tab.color_at(css(".layer-ground"), box.width / 2.0, box.height / 2.0).a == 255
  expect tab.color_at(css(".layer-ground"), 2.0, 2.0).a == 0
}

test "the forest and the controls share the window without overlapping" with test_tabs {
  (width, height) = each((390, 780), (360, 640), (844, 390), (1024, 600))
  tab = open_forest("The Keystone")
  tab.resize(width, height)
  forest = tab.bounding_box(css("#forest"))
  expect forest.width >= 340.0 and forest.height >= 220.0
  expect not tab.overflows_horizontally(css("html"))
  for box in tab.bounding_boxes(css("button")) {
    expect not box.overlaps(forest)
    expect box.x + box.width <= F64(width) and box.y + box.height <= F64(height)
  }
}

fn is_inside(inner: BoundingBox, outer: BoundingBox) -> Bool {
  outer.x <= inner.x
    and inner.x + inner.width <= outer.x + outer.width
    and outer.y <= inner.y
    and inner.y + inner.height <= outer.y + outer.height
}

// This is a small laptop's window, with the screen scaled up by a quarter.
test "what's said about a tile isn't cut off in a short window" with test_tabs {
  tab = open_game()
  tab.resize(1093, 490)
  pool = pixel_of(tab, small_forest, 7, 2, 1.65)
  tab.point_at(canvas, pool.x, pool.y)
  expect is_inside(tab.bounding_box(css(".survey")), tab.bounding_box(css(".heading")))
}

test "the news of a win doesn't run off a small phone that's held sideways" with test_tabs {
  set_time_limit(120s)
  tab = open_game()
  tab.resize(568, 320)
  press_all(tab, "w w {helpers.to_first_calf} {helpers.from_first_calf}")
  expect is_inside(tab.bounding_box(css(".message")), tab.bounding_box(css("main")))
}

// The heights are on both sides of those at which the layout changes. This forest has long advice,
// and there's much to be said of its log's tile.
test "in a window of any shape, the message and the survey can be read in full" with test_tabs {
  set_time_limit(300s)
  width = each(320, 568, 760, 1280)
  tab = open_forest("The Keystone")
  for height in [320, 480, 481, 540, 700, 701, 900] {
    if max(width, height) < 568 { continue }
    tab.resize(width, height)
    log = pixel_of(tab, large_forest, 1, 5, 2.0)
    tab.point_at(canvas, log.x, log.y)
    if tab.is_visible(css(".survey")) {
      expect is_inside(tab.bounding_box(css(".survey")), tab.bounding_box(css(".heading")))
    }

    for keys in ["s", "shift+up shift+up shift+up shift+left shift+left shift+left shift+left"] {
      press_all(tab, keys)
      told = tab.bounding_box(css(".message"))
      expect is_inside(told, tab.bounding_box(css("main")))
      for box in tab.bounding_boxes(css(".heading, .controls, .tools")) {
        expect not box.overlaps(told)
      }
    }
  }
}

test "random presses never break the page" with test_tabs {
  set_time_limit(120s)
  open_forest("The Keystone").run_random_steps(40)
}
