import test_tabs { BrowserTab, css, wait }
import ../helpers {
  advice_box, changes, choose_forest, give_advice, heading, listed, open_copy, open_game, open_list,
  paint, press_all, shown_advice, shown_verdict, wait_for_verdict, win_first_forest,
}

with test_tabs

const usual = "Reach your calf, and bring it back to the main channel."

// Plays the maker's forest for long enough to read its advice.
fn advice_in_play(tab: BrowserTab) -> Text {
  wait_for_verdict()
  tab.click("Play")
  advice = shown_advice(tab)
  tab.click("Back to the maker")
  advice
}

test "advice is shown as plain text, outlasts a reload, and leaves the par and the twelve alone" {
  set_time_limit(120s)
  tab = open_copy("The Dam")
  expect advice_in_play(tab) == usual
  give_advice(tab, "  Mind the gap. <b>100%</b> & 🐬  ")
  expect shown_verdict(tab) == "Par 7"
  tab.click("Play")
  expect shown_advice(tab) == "Mind the gap. <b>100%</b> & 🐬" and tab.count(css(".advice *")) == 0
  tab.reload()
  wait(300ms)
  expect shown_advice(tab) == "Mind the gap. <b>100%</b> & 🐬"
  choose_forest(tab, "5. The Dam")
  expect shown_advice(tab).starts_with("Low water would strand the calf.")
}

test "advice is refused if it's too long, put on one line, and cleared by spaces" {
  set_time_limit(120s)
  tab = open_copy("Over the Bank")
  give_advice(tab, "🐬".repeat(200))
  give_advice(tab, "a".repeat(201))
  expect tab.is_visible("Advice has at most 200 characters. That was 201.")
  expect tab.value(advice_box) == "a".repeat(201)
  tab.click("Cancel")
  expect advice_in_play(tab) == "🐬".repeat(200)

  give_advice(tab, "Go low.\nThen high.")
  tab.click("Advice")
  expect tab.value(advice_box) == "Go low. Then high."
  tab.click("Cancel")
  give_advice(tab, "   ")
  expect advice_in_play(tab) == usual
}

test "advice is saved whatever the verdict, and Undo leaves it alone" {
  set_time_limit(120s)
  tab = open_copy("The Dam")
  give_advice(tab, "First.")
  expect tab.is_disabled("Undo")
  paint(tab, "Nothing on it", 6, 6)
  give_advice(tab, "Second.")
  tab.click("Undo")
  expect advice_in_play(tab) == "Second."

  paint(tab, "Nothing on it", 6, 6)
  give_advice(tab, "Third.")
  expect shown_verdict(tab) == "There's no way to win."
  tab.reload()
  wait(300ms)
  tab.tap("Advice")
  expect tab.value(advice_box) == "Third."
}

test "a copy gets the advice, and then has its own advice and score" {
  set_time_limit(120s)
  (first, second) = ("Copy of Over the Bank", "Copy of Copy of Over the Bank")
  tab = open_copy("Over the Bank")
  give_advice(tab, "Up twice.")
  open_list(tab)
  tab.click("Copy {first}")
  expect heading(tab) == second and advice_in_play(tab) == "Up twice."
  give_advice(tab, "Over the top.")
  for (name, advice) in [(first, "Up twice."), (second, "Over the top.")] {
    open_list(tab)
    tab.click("Play {name}")
    expect shown_advice(tab) == advice
    win_first_forest(tab, "w w")
    tab.press("escape")
  }

  expect listed(tab) == ["{first}: Best 2, par 2", "{second}: Best 2, par 2"]
  tab.click("Delete {first}")
  tab.click("Delete")
  wait(200ms)
  tab.reload()
  expect listed(tab) == ["{second}: Best 2, par 2"] and shown_advice(tab) == "Over the top."
}

test "advice from another tab shows at once, and costs neither the attempt nor the score" {
  set_time_limit(120s)
  maker = open_copy("Over the Bank")
  wait(200ms)
  player = open_game()
  wait_for_verdict()
  player.click("Play")
  press_all(player, "w")
  give_advice(maker, "Once more.")
  wait(200ms)
  expect (shown_advice(player), changes(player)) == ("Once more.", "1")
  win_first_forest(player, "w")
  give_advice(maker, "")
  expect listed(maker) == ["Copy of Over the Bank: Best 2, par 2"] and shown_advice(player) == usual
}

test "a forest that was saved before there was advice opens with none" {
  set_time_limit(120s)
  cells = `{"ground":"channel","thing":"mother"},{"ground":{"land":1},"thing":"nothing"},`
    + `{"ground":{"land":0},"thing":"calf"}`
    + `,{"ground":{"land":4},"thing":"nothing"}`.repeat(105)
  design = `{"extent":"large","cells":[` + cells + `],"highest_level":2,"level":1}`
  tab = open_game()
  tab.store_file(
    "forests/old",
    `{"forest":{"name":"Old","design":` + design + `},"added_at":"2027-01-01T09:00:00Z"}`,
  )
  tab.reload()
  expect listed(tab) == ["Old: Par 1"]
  tab.click("Play Old")
  expect shown_advice(tab) == usual
}
