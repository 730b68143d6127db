import random
import test_tabs { BrowserTab, css, wait }
import ../helpers {
  any_height, canvas, low_pixel_of, message, open_copy, open_game, outwait_repeats, paint,
  shared_link, shown_verdict, small_forest, wait_for_verdict,
}

with test_tabs

test "a pinch paints nothing, even if one finger goes on alone" {
  set_time_limit(120s)
  tab = open_copy("The Dam", is_on_phone: true)
  before = shared_link(tab)
  (left, right) = (low_pixel_of(tab, 6, 5, any_height), low_pixel_of(tab, 7, 5, any_height))
  tab.finger_down(canvas, left.x, left.y)
  tab.finger_down(canvas, right.x, right.y, finger: 2)
  tab.finger_move(canvas, left.x - 50.0, left.y)
  tab.finger_move(canvas, right.x + 50.0, right.y, finger: 2)
  tab.finger_up()
  tab.finger_move(canvas, right.x, right.y - 60.0, finger: 2)
  tab.finger_up(finger: 2)
  expect shown_verdict(tab) == "Par 7" and tab.is_disabled("Undo") and shared_link(tab) == before
  tab.reload()
  expect shared_link(tab) == before
}

test "a second finger cancels the stroke that's under way, and leaves the one before it" {
  set_time_limit(120s)
  tab = open_copy("Over the Bank", is_on_phone: true)
  outwait_repeats()
  bank = low_pixel_of(tab, 6, 5, any_height, grid: small_forest)
  from = low_pixel_of(tab, 2, 2, any_height, grid: small_forest)
  to = low_pixel_of(tab, 4, 2, any_height, grid: small_forest)
  tab.click("Ground of height 1")
  tab.finger_down(canvas, bank.x, bank.y)
  tab.finger_up()
  expect shown_verdict(tab) == "Par 1"
  before = shared_link(tab)

  tab.finger_down(canvas, from.x, from.y)
  tab.finger_move(canvas, to.x, to.y)
  expect message(tab) == "Column 4, row 2. Dry ground of height 1."
  tab.finger_down(canvas, bank.x, bank.y, finger: 2)
  for finger in [1, 2] { tab.finger_up(finger: finger) }
  expect shared_link(tab) == before
  tab.click("Undo")
  expect shown_verdict(tab) == "Par 2" and tab.is_disabled("Undo")
}

// Puts down two to five fingers, some of them beside the forest, and moves and lifts them in any
// order. Some are lifted before the last has landed, but never all of them.
fn pinch(tab: BrowserTab, seed: u64) {
  var dice = random.new(seed), down = List<Int>(), landed = 0
  (count, beside) = (2 + dice.below(4), 1 + dice.below(6))
  while landed < count or not down.is_empty() {
    pixel = low_pixel_of(tab, 1 + dice.below(12), 1 + dice.below(9), any_height)
    choice = if down.is_empty() { 0 } else { dice.below(4) }
    if choice == 0 and landed < count {
      landed += 1
      down.push(landed)
      if landed == beside {
        tab.finger_down(css("#verdict"), 20.0, 10.0, finger: landed)
      } else {
        tab.finger_down(canvas, pixel.x, pixel.y, finger: landed)
      }
    } else if choice == 1 {
      tab.finger_move(canvas, pixel.x, pixel.y, finger: down[dice.below(down.size)])
    } else if choice == 2 and landed > 1 {
      tab.press_in(canvas, "space")
    } else if down.size > 1 or landed == count {
      tab.finger_up(finger: down.remove(dice.below(down.size)))
    }
  }
}

test "any touch of several fingers leaves the forest and its Undo alone, and one finger paints" {
  set_time_limit(300s)
  tab = open_copy("The Dam", is_on_phone: true)
  var links: List<Text> = [shared_link(tab)]
  for round, brush in ["Ground of height 0", "Mother", "Tree", "Log", "Branch at 4", "Calf"] {
    tab.click(brush)
    said = message(tab)
    for seed in 0..2 { pinch(tab, u64(round * 2 + seed)) }
    expect message(tab) == said and shared_link(tab) == links[round]

    // The northern row is too high to flood, so this keeps the forest fit to share.
    tab.click("Current to the east")
    pixel = low_pixel_of(tab, round + 2, 1, 4.0)
    tab.finger_down(canvas, pixel.x, pixel.y)
    tab.finger_up()
    links.push(shared_link(tab))
    expect links[round + 1] != links[round]
  }

  for earlier in reverse links[..links.size - 1] {
    tab.click("Undo")
    expect shared_link(tab) == earlier
  }

  expect tab.is_disabled("Undo")
}

test "during a pinch the keys don't paint, but they still move and set the levels" {
  set_time_limit(120s)
  tab = open_copy("Over the Bank", is_on_phone: true)
  outwait_repeats()
  pixel = low_pixel_of(tab, 2, 2, any_height, grid: small_forest)
  for finger in [1, 2] { tab.finger_down(canvas, pixel.x, pixel.y, finger: finger) }
  for key in ["left", "space", "enter"] { tab.press_in(canvas, key) }
  expect message(tab) == "Column 2, row 8. The main channel." and tab.is_disabled("Undo")
  tab.press_in("Highest level 2", "enter")
  expect shown_verdict(tab) == "The calf would start stranded."
  tab.press("z")
  tab.press_in(canvas, "space")
  expect shown_verdict(tab) == "Par 2" and tab.is_disabled("Undo")

  for finger in [1, 2] { tab.finger_up(finger: finger) }
  tab.press_in(canvas, "space")
  expect message(tab) == "Column 2, row 8. Dry ground of height 2."
}

test "a stroke ends if another tab edits the forest, and a pinch then erases nothing" {
  set_time_limit(120s)
  tab = open_copy("The Dam", is_on_phone: true)
  outwait_repeats()
  tab.click("Tree")
  (from, to) = (low_pixel_of(tab, 2, 2, any_height), low_pixel_of(tab, 4, 2, any_height))
  tab.finger_down(canvas, from.x, from.y)
  wait(200ms)
  other = open_game()
  wait_for_verdict()
  paint(other, "Tree", 3, 1)
  both_edits = shared_link(other)

  if each(false, true) { tab.finger_move(canvas, to.x, to.y) }
  tab.finger_down(canvas, to.x, to.y, finger: 2)
  for finger in [1, 2] { tab.finger_up(finger: finger) }
  expect shared_link(tab) == both_edits and tab.is_disabled("Undo")
}
