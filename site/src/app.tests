import test_tabs { css, open_tab, wait }

test "the forest is drawn in the middle of the canvas" with test_tabs {
  tab = open_tab("/")
  wait(100ms)
  box = tab.bounding_box(css("#forest"))
  expect tab.color_at(css("#forest"), box.width / 2.0, box.height / 2.0).a == 255
  expect tab.color_at(css("#forest"), 2.0, 2.0).a == 0
}
