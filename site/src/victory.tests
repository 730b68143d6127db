import test_tabs { BrowserTab, css, wait }
import ./helpers { changes, level, message, open_game, press_all, win_by_keys, win_first_forest }

with test_tabs

fn stars_shown(tab: BrowserTab) -> Int { tab.count(css(".victory .earned")) }

test "a win in par earns three stars, and leads on to the next forest" {
  tab = open_game()
  win_first_forest(tab, "w w")
  expect stars_shown(tab) == 3
  expect tab.texts(css(".verdict")) == ["2 changes. It can't be done in fewer."]
  tab.press("enter")
  expect tab.is_visible("Under the Boughs") and tab.is_disabled("Undo")
  expect (changes(tab), level(tab), message(tab)) == ("0", "3", "Swim to your calf.")
  press_all(tab, "s")
  expect level(tab) == "2"
}

test "a worse win earns fewer stars, and leaves the best score alone" {
  set_time_limit(120s)
  tab = open_game()
  win_first_forest(tab, "w s w w")
  expect stars_shown(tab) == 2
  tab.click("Play again")
  win_first_forest(tab, "w s w s w w")
  expect stars_shown(tab) == 1
  expect tab.texts(css(".verdict")) == ["6 changes. It can be done in 2.", "Your best here is 4."]
}

test "the dialog stays closed once it's dismissed, and there's still a way on" {
  tab = open_game()
  win_first_forest(tab, "w w")
  tab.press("escape")
  wait(2s)
  expect tab.count(css(".victory")) == 0
  tab.click("Next forest")
  expect tab.is_visible("Under the Boughs")
}

test "undoing a win before its dialog has come calls the dialog off" {
  tab = open_game()
  win_by_keys(tab)
  tab.press("z")
  wait(5s)
  expect tab.count(css(".victory")) == 0 and message(tab) == "Swim to your calf."
}
