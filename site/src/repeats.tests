import test_tabs { BrowserTab, css, wait }
import ./helpers {
  advice_box, canvas, click_at, heading, judgment, listed, low_pixel_of, message, open_copy,
  open_game, shared_link, small_forest, win_first_forest,
}

with test_tabs

fn click_twice(tab: BrowserTab, target: Str) {
  tab.click(target)
  wait(150ms)
  tab.pointer_down()
  tab.pointer_up()
}

test "a double-click on Done closes the dialog, and paints nothing" {
  set_time_limit(120s)
  tab = open_copy("The Dam")
  before = shared_link(tab)
  tab.click("Share")
  click_twice(tab, "Done")
  expect tab.count(css("dialog")) == 0 and judgment(tab) == "Par 7" and tab.is_disabled("Undo")
  tab.reload()
  expect shared_link(tab) == before
}

test "a double-click on Save keeps the best score, and a click elsewhere paints at once" {
  set_time_limit(120s)
  tab = open_copy("Over the Bank")
  tab.click("Main channel")
  _ = judgment(tab)
  tab.click("Play")
  win_first_forest(tab, "w w")
  tab.click(css(".victory .primary"))
  tab.click("Advice")
  tab.type(advice_box, "Up twice.")
  click_twice(tab, "Save")
  expect listed(tab) == ["Copy of Over the Bank: Best 2, par 2"]
  tab.press("escape")
  tab.click("Advice")
  expect tab.value(advice_box) == "Up twice."
  tab.click("Cancel")

  tab.click("Ground of height 1")
  tab.click("Share")
  tab.click("Done")
  click_at(tab, low_pixel_of(tab, 2, 2, 4.0, grid: small_forest))
  expect message(tab) == "Column 2, row 2. Dry ground of height 1."
}

test "a key that's pressed twice or held on Copy makes one copy, and paints only later" {
  set_time_limit(120s)
  (key, is_held) = each(("enter", false), ("space", false), ("enter", true))
  tab = open_game()
  tab.click("Forests")
  tab.focus("Copy Driftwood")
  if is_held {
    tab.key_down(key)
    for _ in 0..8 {
      wait(250ms)
      tab.key_repeat(key)
    }

    tab.key_up(key)
  } else {
    tab.press(key)
    wait(150ms)
    tab.press(key)
  }

  expect judgment(tab) == "Par 4" and tab.is_disabled("Undo")
  wait(800ms)
  tab.press("enter")
  expect judgment(tab) == "The mother would start stranded."
  expect listed(tab) == ["Copy of Driftwood: The mother would start stranded."]
}

test "a double-click on Next forest makes no move there" {
  set_time_limit(120s)
  tab = open_game()
  win_first_forest(tab, "w w")
  click_twice(tab, css(".victory .primary"))
  expect (heading(tab), message(tab)) == ("Under the Boughs", "Swim to your calf.")
  expect tab.name_of(canvas).contains("mother is at column 8, row 8")
}
