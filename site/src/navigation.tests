import test_tabs { BrowserTab, css, wait }
import ./helpers {
  changes, choose_forest, heading, link_to, make_copy, open_copy, open_game, open_list,
  outwait_repeats, paint, small_forest, wait_for_verdict,
}
import ./rules/helpers as forests

with test_tabs

fn press_after_pause(tab: BrowserTab, button: Str) {
  outwait_repeats()
  tab.click(button)
}

test "a visit to the maker keeps the attempt, unless the forest is edited" {
  set_time_limit(120s)
  tab = open_copy("Over the Bank")
  for button in ["Play", "Raise the river", "Back to the maker", "Play"] {
    press_after_pause(tab, button)
  }

  expect changes(tab) == "1"
  press_after_pause(tab, "Undo")
  expect changes(tab) == "0"

  for button in ["Raise the river", "Back to the maker"] { press_after_pause(tab, button) }
  outwait_repeats()
  paint(tab, "Ground of height 1", 6, 5, grid: small_forest)
  press_after_pause(tab, "Play")
  expect changes(tab) == "0" and tab.texts(css("#par")) == ["1"]
}

// The titles of the cards that Forests marks as open.
fn marked(tab: BrowserTab) -> List<Text> {
  outwait_repeats()
  open_list(tab)
  titles = tab.texts(css(".atlas [aria-current=true] strong"))
  tab.press("escape")
  titles
}

fn line_above_name(tab: BrowserTab) -> Text { tab.texts(css(".place")).join("") }

test "Forests marks just the forest that's open" {
  set_time_limit(120s)
  tab = open_game()
  choose_forest(tab, "5. The Dam")
  expect marked(tab) == ["5. The Dam"]
  make_copy(tab, "Over the Bank")
  expect marked(tab) == ["Copy of Over the Bank"] and line_above_name(tab) == "The maker"
  tab.click("Play")
  expect marked(tab) == ["Copy of Over the Bank"] and line_above_name(tab) == "My forests"

  tab.visit(link_to(forests.copy_of("Driftwood"), name: "Boto"))
  wait_for_verdict()
  expect marked(tab).is_empty() and line_above_name(tab) == "A shared forest"
  tab.click("Keep")
  expect marked(tab) == ["Boto"]
}

test "deleting the open forest goes back to the last of the twelve, behind Forests" {
  set_time_limit(120s)
  (buttons, changes_left) =
    each((List<Text>(), "1"), (["Play"], "0"), (["Play", "Back to the maker"], "0"))
  tab = open_game()
  choose_forest(tab, "5. The Dam")
  tab.press("w")
  make_copy(tab, "Over the Bank")
  for button in buttons { press_after_pause(tab, button) }
  for button in ["Forests", "Delete Copy of Over the Bank", "Delete"] {
    press_after_pause(tab, button)
  }

  wait(200ms)
  expect tab.count(css(".atlas")) == 1 and (heading(tab), changes(tab)) == ("The Dam", changes_left)
  tab.reload()
  wait_for_verdict()
  expect heading(tab) == "The Dam"
}
