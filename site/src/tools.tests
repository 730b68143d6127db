import test_tabs { css }
import ./helpers { changes, open_game, press_all }

with test_tabs

test "the sound and the heights stay as they were set" {
  tab = open_game()
  expect tab.attribute("Sound", "aria-pressed") == "true"
  expect tab.attribute("Show heights", "aria-pressed") == "false"
  press_all(tab, "m n")
  tab.reload()
  expect tab.attribute("Sound", "aria-pressed") == "false"
  expect tab.attribute("Show heights", "aria-pressed") == "true"
}

test "the help lists the keys, and they do nothing until it's closed" {
  tab = open_game()
  press_all(tab, "? w")
  expect tab.has_text(css(".help dl"), "Raise the river") and changes(tab) == "0"
  press_all(tab, "escape w")
  expect changes(tab) == "1"
}
