import test_tabs { css }
import ./helpers {
  changes, from_first_calf, hold, level, message, open_forest, open_game, press_all, to_first_calf,
}

with test_tabs

test "the first forest is won with the keyboard" {
  tab = open_game()
  expect message(tab) == "Swim to your calf." and tab.texts(css("#par")) == ["2"]
  press_all(tab, "w w {to_first_calf}")
  expect message(tab) == "Together again! Now swim back to the main channel."
  press_all(tab, from_first_calf)
  expect message(tab) == "Mother and calf are home."
  press_all(tab, "s")
  expect (changes(tab), level(tab)) == ("2", "3")
}

test "the buttons move the river a level at a time, and a refusal costs nothing" {
  tab = open_game()
  tab.click("Lower the river")
  expect (message(tab), changes(tab), level(tab)) == ("The river is as low as it goes.", "0", "1")
  for _ in 0..3 { tab.click("Raise the river") }
  expect (message(tab), changes(tab), level(tab)) == ("The river is as high as it goes.", "2", "3")
  tab.click("Lower the river")
  expect (message(tab), changes(tab), level(tab)) == ("Swim to your calf.", "3", "2")
  expect tab.texts(css(".gauge .current")) == ["2"]
}

test "the river won't fall while the mother is over a bank" {
  tab = open_game()
  press_all(tab, "w up up up s")
  expect message(tab) == "That would strand you. Swim to deeper water first."
  press_all(tab, "down s")
  expect (changes(tab), level(tab)) == ("2", "1")
}

test "swimming at a bank says what it would take to cross" {
  tab = open_game()
  press_all(tab, "up up up")
  expect message(tab) == "That ground is dry. Water at level 2 would cover it."
}

test "Undo takes back a change, and the swimming since" {
  tab = open_game()
  expect tab.is_disabled("Undo")
  press_all(tab, "w w {to_first_calf}")
  tab.click("Undo")
  expect (message(tab), changes(tab), level(tab)) == ("Swim to your calf.", "1", "2")
  press_all(tab, "z z z")
  expect (changes(tab), level(tab)) == ("0", "1") and tab.is_disabled("Undo")
}

test "a restart can be undone, even if it's pressed twice" {
  tab = open_game()
  expect tab.is_disabled("Restart")
  press_all(tab, "w w r r")
  expect (changes(tab), level(tab)) == ("0", "1")
  tab.click("Undo")
  expect (changes(tab), level(tab)) == ("2", "3")
}

test "a key that's held down makes only one change" {
  tab = open_game()
  hold(tab, "w")
  expect changes(tab) == "1"
}

test "a hint says where to wait, and stays up until the river moves" {
  tab = open_forest("Stand in the Current")
  tab.click("Hint")
  expect message(tab) == "Swim to the ring, and then raise the river."
  press_all(tab, "left left up up up")
  expect message(tab) == "Stay here, and raise the river."
  press_all(tab, "w")
  expect message(tab) == "Swim to your calf."
  press_all(tab, "h")
  expect message(tab) == "The way is open. Swim to your calf."
}

test "a hint owns up to a dead end, until it's undone" {
  tab = open_forest("Stand in the Current")
  press_all(tab, "w h")
  expect message(tab) == "There's no way to win from here. Undo a change or two."
  press_all(tab, "z")
  expect message(tab) == "Swim to your calf."
}

test "the river won't leave the calf aground, but falls once the dam is in place" {
  tab = open_forest("The Dam")
  press_all(tab, "s")
  expect (message(tab), level(tab))
    == ("That would strand the calf. Its water would drain away.", "2")
  press_all(tab, "w s s")
  expect (changes(tab), level(tab)) == ("3", "1")
}

test "the keys still work after the focused button has been disabled" {
  tab = open_game()
  press_all(tab, "w")
  tab.click("Undo")
  press_all(tab, "w w")
  expect level(tab) == "3"
}

test "the gauge has a mark for each of the forest's levels, and is filled to the river's" {
  tab = open_forest("Two Currents")
  expect tab.texts(css(".gauge-mark")) == ["4", "3", "2", "1"]
  (water, gauge) = (tab.bounding_box(css(".gauge-water")), tab.bounding_box(css(".gauge")))
  expect (water.height / gauge.height).is_near(0.5, 0.01)
}
