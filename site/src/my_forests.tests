import test_tabs { BrowserTab, wait }
import ./helpers { give_name, listed, open_game, open_list }

with test_tabs

fn add(tab: BrowserTab, button: Str) {
  open_list(tab)
  tab.click(button)
}

test "a new forest and copies of others are listed in order, and outlast a reload" {
  set_time_limit(120s)
  tab = open_game()
  expect listed(tab).is_empty()
  for button in ["New forest", "Copy The Dam", "Copy Copy of The Dam"] { add(tab, button) }
  all: List<Text> = [
    "New forest: Par 1",
    "Copy of The Dam: Par 7",
    "Copy of Copy of The Dam: Par 7",
  ]
  expect listed(tab) == all
  tab.reload()
  expect listed(tab) == all
}

test "a name has 1 to 40 characters, and a copy's is cut to fit" {
  set_time_limit(120s)
  tab = open_game()
  add(tab, "New forest")
  open_list(tab)
  for name in ["", "  ", "a".repeat(41)] {
    give_name(tab, "New forest", name)
    expect tab.is_visible("A name has 1 to 40 characters.")
    tab.click("Cancel")
  }

  longest = "🐬".repeat(40)
  give_name(tab, "New forest", " {longest} ")
  add(tab, "Copy {longest}")
  expect listed(tab) == ["{longest}: Par 1", "Copy of {"🐬".repeat(32)}: Par 1"]
}

test "a forest is deleted only after confirming" {
  set_time_limit(120s)
  tab = open_game()
  for button in ["New forest", "Copy The Dam"] { add(tab, button) }
  open_list(tab)
  tab.click("Delete New forest")
  tab.click("Cancel")
  expect listed(tab).size == 2
  tab.click("Delete New forest")
  tab.click("Delete")
  expect listed(tab) == ["Copy of The Dam: Par 7"]
  tab.reload()
  expect listed(tab) == ["Copy of The Dam: Par 7"]
}

test "two tabs that add forests at the same moment keep both" {
  set_time_limit(120s)
  (first, second) = (open_game(), open_game())
  for tab in [first, second] { open_list(tab) }
  first.click("Copy The Dam")
  second.click("Copy Driftwood")
  both: List<Text> = ["Copy of Driftwood: Par 4", "Copy of The Dam: Par 7"]
  expect listed(first).sorted() == both and listed(second).sorted() == both
  first.reload()
  expect listed(first).sorted() == both
}

test "a forest that can't be read hides no other, and is left as it is" {
  set_time_limit(120s)
  tab = open_game()
  add(tab, "Copy The Dam")
  wait(200ms)
  tab.store_file("forests/torn", `{"forest":{"name":"Torn`)
  tab.reload()
  add(tab, "New forest")
  expect listed(tab) == ["Copy of The Dam: Par 7", "New forest: Par 1"]
  expect tab.is_visible("1 saved forest can't be read. Nothing has been erased.")
  expect tab.stored_file("forests/torn")?.text() == `{"forest":{"name":"Torn`
}
