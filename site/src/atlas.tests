import test_tabs { css }
import ./helpers { changes, open_game, press_all, win_first_forest }

with test_tabs

test "scores and the open forest outlast a reload" {
  set_time_limit(120s)
  tab = open_game()
  win_first_forest(tab, "w s w w")
  tab.click(css(".victory .primary"))
  tab.reload()
  expect tab.is_visible("Under the Boughs")
  tab.click("Forests")
  expect tab.texts(css("#total")) == ["2 of {puzzles.size * 3} stars"]
  expect tab.texts(css(".atlas small"))[..2] == ["Best 4, par 2", "Par 4"]
  expect tab.count(css(".atlas li:first-child .earned")) == 2
}

test "looking at the forests doesn't disturb the attempt" {
  tab = open_game()
  press_all(tab, "w f w")
  tab.click(css(".atlas strong", text: "1. Over the Bank"))
  expect changes(tab) == "1" and tab.count(css(".atlas")) == 0
}

test "saved text that makes no sense is passed over" {
  tab = open_game()
  tab.store(:local, "scores", `{"fewest":{"Over the Bank":-1}}`)
  tab.store(:local, "forest", `"Atlantis"`)
  tab.reload()
  tab.click("Forests")
  expect tab.is_visible("Over the Bank") and tab.count(css(".earned")) == 0
}

test "a worse win in a second tab doesn't replace the first tab's score" {
  set_time_limit(120s)
  (first, second) = (open_game(), open_game())
  press_all(second, "w s w w")
  win_first_forest(first, "w w")
  win_first_forest(second, "")
  expect second.texts(css(".summary"))
    == ["4 changes. It can be done in 2.", "Your best here is 2."]
  first.reload()
  first.click("Forests")
  expect first.texts(css(".atlas small"))[0] == "Best 2, par 2"
}
