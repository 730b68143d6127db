import test_tabs { BrowserTab, css, open_blank_tab, wait }
import ../helpers { canvas, judgment, low_pixel_of, message, shared_link, small_forest }

with test_tabs

fn copy_on_phone(name: Str) -> BrowserTab {
  tab = open_blank_tab()
  tab.add_touch_screen()
  tab.resize(390, 800)
  tab.visit("/")
  tab.set_frame_rate(1)
  tab.click("Forests")
  tab.click("Copy {name}")
  wait(600ms)
  tab
}

test "a pinch paints nothing, even if one finger goes on alone" {
  set_time_limit(120s)
  tab = copy_on_phone("The Dam")
  before = shared_link(tab)
  (left, right) = (low_pixel_of(tab, 6, 5, 2.0), low_pixel_of(tab, 7, 5, 2.0))
  tab.finger_down(canvas, left.x, left.y)
  tab.finger_down(canvas, right.x, right.y, finger: 2)
  tab.finger_move(canvas, left.x - 50.0, left.y)
  tab.finger_move(canvas, right.x + 50.0, right.y, finger: 2)
  tab.finger_up()
  tab.finger_move(canvas, right.x, right.y - 60.0, finger: 2)
  tab.finger_up(finger: 2)
  expect judgment(tab) == "Par 7" and tab.is_disabled("Undo") and shared_link(tab) == before
  tab.reload()
  expect shared_link(tab) == before
}

test "a second finger cancels the stroke that's under way, and leaves the one before it" {
  set_time_limit(120s)
  tab = copy_on_phone("Over the Bank")
  bank = low_pixel_of(tab, 6, 5, 2.0, grid: small_forest)
  from = low_pixel_of(tab, 2, 2, 3.0, grid: small_forest)
  to = low_pixel_of(tab, 4, 2, 2.0, grid: small_forest)
  tab.click("Ground of height 1")
  tab.finger_down(canvas, bank.x, bank.y)
  tab.finger_up()
  expect judgment(tab) == "Par 1"
  before = shared_link(tab)

  tab.finger_down(canvas, from.x, from.y)
  tab.finger_move(canvas, to.x, to.y)
  expect message(tab) == "Column 4, row 2. Dry ground of height 1."
  tab.finger_down(canvas, bank.x, bank.y, finger: 2)
  for finger in [1, 2] { tab.finger_up(finger: finger) }
  expect shared_link(tab) == before
  tab.click("Undo")
  expect judgment(tab) == "Par 2" and tab.is_disabled("Undo")
}
