import test_tabs { css, open_tab, wait }
import ./helpers { open_forest }

test "the forest is drawn in the middle of the canvas" with test_tabs {
  tab = open_tab("/")
  wait(100ms)
  box = tab.bounding_box(css("#forest"))
  expect tab.color_at(css(".layer-ground"), box.width / 2.0, box.height / 2.0).a == 255
  expect tab.color_at(css(".layer-ground"), 2.0, 2.0).a == 0
}

test "random presses never break the page" with test_tabs {
  set_time_limit(120s)
  open_forest("The Keystone").run_random_steps(40)
}
