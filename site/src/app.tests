import test_tabs { css, open_tab, wait }
import ./helpers { open_forest }

test "the forest is drawn in the middle of the canvas" with test_tabs {
  tab = open_tab("/")
  wait(100ms)
  box = tab.bounding_box(css("#forest"))
  expect tab.color_at(css(".layer-ground"), box.width / 2.0, box.height / 2.0).a == 255
  expect tab.color_at(css(".layer-ground"), 2.0, 2.0).a == 0
}

test "the forest and the controls share the window without overlapping" with test_tabs {
  (width, height) = each((390, 780), (360, 640), (844, 390), (1024, 600))
  tab = open_forest("The Keystone")
  tab.resize(width, height)
  forest = tab.bounding_box(css("#forest"))
  expect forest.width >= 340.0 and forest.height >= 220.0
  expect not tab.overflows_horizontally(css("html"))
  for box in tab.bounding_boxes(css("button")) {
    expect not box.overlaps(forest)
    expect box.x + box.width <= F64(width) and box.y + box.height <= F64(height)
  }
}

test "random presses never break the page" with test_tabs {
  set_time_limit(120s)
  open_forest("The Keystone").run_random_steps(40)
}
