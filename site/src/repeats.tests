import test_tabs { BrowserTab, css, wait }
import ./helpers {
  advice_box, canvas, click_at, heading, listed, low_pixel_of, message, open_copy, open_game,
  outwait_repeats, shared_link, shown_verdict, small_forest, wait_for_verdict, wait_for_victory,
  win_by_keys, win_first_forest,
}

with test_tabs

fn click_twice(tab: BrowserTab, target: Str) {
  tab.click(target)
  wait(150ms)
  tab.pointer_down()
  tab.pointer_up()
}

test "a double-click on Done closes the dialog, and paints nothing" {
  set_time_limit(120s)
  tab = open_copy("The Dam")
  before = shared_link(tab)
  tab.click("Share")
  click_twice(tab, "Done")
  expect tab.count(css("dialog")) == 0 and shown_verdict(tab) == "Par 7" and tab.is_disabled("Undo")
  tab.reload()
  expect shared_link(tab) == before
}

test "a double-click on Save keeps the best score, and a click elsewhere paints at once" {
  set_time_limit(120s)
  tab = open_copy("Over the Bank")
  tab.click("Main channel")
  wait_for_verdict()
  tab.click("Play")
  win_first_forest(tab, "w w")
  tab.click(css(".victory .primary"))
  tab.click("Advice")
  tab.type(advice_box, "Up twice.")
  click_twice(tab, "Save")
  expect listed(tab) == ["Copy of Over the Bank: Best 2, par 2"]
  tab.press("escape")
  tab.click("Advice")
  expect tab.value(advice_box) == "Up twice."
  tab.click("Cancel")

  tab.click("Ground of height 1")
  tab.click("Share")
  tab.click("Done")
  click_at(tab, low_pixel_of(tab, 2, 2, 4.0, grid: small_forest))
  expect message(tab) == "Column 2, row 2. Dry ground of height 1."
}

test "a key that's pressed twice or held on Copy makes one copy, and paints only later" {
  set_time_limit(120s)
  (key, is_held) = each(("enter", false), ("space", false), ("enter", true))
  tab = open_game()
  tab.click("Forests")
  tab.focus("Copy Driftwood")
  if is_held {
    tab.key_down(key)
    for _ in 0..8 {
      wait(250ms)
      tab.key_repeat(key)
    }

    tab.key_up(key)
  } else {
    tab.press(key)
    wait(150ms)
    tab.press(key)
  }

  expect shown_verdict(tab) == "Par 4" and tab.is_disabled("Undo")
  wait(800ms)
  tab.press("enter")
  expect shown_verdict(tab) == "The mother would start stranded."
  expect listed(tab) == ["Copy of Driftwood: The mother would start stranded."]
}

test "a double-click on Next forest makes no move there" {
  set_time_limit(120s)
  tab = open_game()
  win_first_forest(tab, "w w")
  click_twice(tab, css(".victory .primary"))
  expect (heading(tab), message(tab)) == ("Under the Boughs", "Swim to your calf.")
  expect tab.name_of(canvas).contains("mother is at column 8, row 8")
}

type Manner = click | tap | enter | space | held_enter

// All that a stray press could alter. It leaves out what's said of the tile under the pointer.
fn standing(tab: BrowserTab) -> List<Text> {
  [
    heading(tab),
    tab.name_of(canvas),
    "{tab.count(css("dialog"))} dialogs, {tab.count(css(".refused, .hint"))} notices",
    "{tab.count(css(".actions button:disabled"))} disabled",
  ] + tab.texts(css("#verdict, #changes, #my-forests strong, [aria-pressed=true]"))
}

// The second press comes as late as a repeat can, and a finger's lands a little to one side.
fn press_twice(tab: BrowserTab, manner: Manner, target: Str) {
  outwait_repeats()
  tab.focus(target)
  box = tab.bounding_box(target)
  (x, y) = (box.x + box.width / 2.0, box.y + box.height / 2.0)
  match manner {
    :click => tab.click(target)
    :tap => tab.tap(target)
    :enter | :space => tab.press(manner.name)
    :held_enter => tab.key_down("enter")
  }

  wait(if manner == :held_enter { 1s } else { 450ms })
  after_one = standing(tab)
  match manner {
    :click => {
      tab.pointer_down()
      tab.pointer_up()
    }
    :tap => {
      front = css(if tab.count(css("dialog")) > 0 { "dialog" } else { "main" })
      corner = tab.bounding_box(front)
      tab.finger_down(front, x - corner.x - 8.0, y - corner.y + 8.0)
      tab.finger_up()
    }
    :enter | :space => tab.press(manner.name)
    :held_enter => {
      tab.key_repeat("enter")
      tab.key_up("enter")
    }
  }

  expect (target, standing(tab)) == (target, after_one)
}

// On a phone, the dialogs have buttons behind them as well as tiles.
test "whatever closes a dialog or opens a forest, pressing it twice does what once does" {
  set_time_limit(300s)
  manner = each(Manner.click, Manner.tap, Manner.enter, Manner.space, Manner.held_enter)
  tab = open_game()
  tab.resize(390, 640)
  tab.set_frame_rate(1)
  for button in ["Play again", "Next forest"] {
    win_by_keys(tab)
    wait_for_victory(tab)
    press_twice(tab, manner, css(".victory button", text: button))
  }

  for button in [
    "Close",
    css(".atlas li:nth-child(5) .plain"),
    "New forest",
    "Copy Over the Bank",
  ] {
    tab.press("f")
    press_twice(tab, manner, button)
  }

  // Wherever this brush lands, it leaves something to undo.
  tab.click("Current to the west")
  name = "Copy of Over the Bank"
  for (opener, button) in [
    ("How to play", "Close"), ("Share", "Done"), ("Advice", "Save"), ("Advice", "Cancel"),
    ("Rename {name}", "Save"), ("Rename {name}", "Cancel"), ("Forests", "Edit {name}"),
    ("Forests", "Play {name}"),
  ] {
    outwait_repeats()
    tab.click(opener)
    press_twice(tab, manner, button)
  }

  for button in ["Back to the maker", "Play"] { press_twice(tab, manner, button) }
  win_by_keys(tab)
  wait_for_victory(tab)
  press_twice(tab, manner, css(".victory .primary"))

  tab.press("f")
  for button in ["Cancel", "Delete"] {
    outwait_repeats()
    tab.click("Delete New forest")
    press_twice(tab, manner, css(".confirm button", text: button))
  }

  tab.visit("/#forest=cut")
  press_twice(tab, manner, "Close")
}
