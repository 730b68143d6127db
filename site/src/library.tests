import test_tabs { BrowserTab, css, wait }
import ./helpers {
  changes, choose_forest, give_name, heading, link_to, listed, open_game, open_link, open_list,
  press_all, wait_for_verdict, win_first_forest,
}
import ./rules/helpers as forests

with test_tabs

// Opens a link to a copy of the first forest.
fn open_bank(name: Name = "Bank") -> BrowserTab {
  open_link(link_to(forests.copy_of("Over the Bank"), name: name))
}

test "a made forest's score outlasts renaming, and never touches the twelve's" {
  set_time_limit(120s)
  tab = open_bank(name: "The Dam")
  tab.click("Keep")
  win_first_forest(tab, "w w")
  expect tab.count(css(".victory .earned")) == 3
  tab.press("escape")
  expect listed(tab) == ["The Dam: Best 2, par 2"] and tab.count(css("#my-forests .earned")) == 3
  expect tab.count(css(".atlas ol .earned")) == 0 and tab.texts(css("#total")) == ["0 of 36 stars"]
  expect tab.stored(:local, "scores") is none
  give_name(tab, "The Dam", "Mine")
  expect heading(tab) == "Mine"
  tab.reload()
  expect listed(tab) == ["Mine: Best 2, par 2"] and heading(tab) == "Mine"
}

test "a link's forest is added only by Keep, and only once" {
  set_time_limit(120s)
  tab = open_bank()
  press_all(tab, "w")
  expect listed(tab).is_empty()
  tab.press("escape")
  tab.click("Keep")
  expect changes(tab) == "1" and listed(tab) == ["Bank: Par 2"]
  again = open_bank()
  again.click("Keep")
  expect listed(again) == ["Bank: Par 2"]
  give_name(again, "Bank", "Renamed")
  wait(200ms)
  third = open_bank()
  third.click("Keep")
  expect listed(third) == ["Renamed: Par 2"]
}

test "a win before Keep is kept too, and a copy doesn't share it" {
  set_time_limit(120s)
  tab = open_bank()
  win_first_forest(tab, "w s w w")
  tab.click(css(".victory .primary"))
  expect tab.texts(css(".victory .primary")) == ["Back to the maker"]
  tab.press("escape")
  expect listed(tab) == ["Bank: Best 4, par 2"] and tab.count(css("#my-forests .earned")) == 2
  tab.click("Copy Bank")
  expect listed(tab) == ["Bank: Best 4, par 2", "Copy of Bank: Par 2"]
}

test "a worse win in a second tab doesn't replace the first tab's score in a made forest" {
  set_time_limit(120s)
  (first, second) = (open_bank(), open_game())
  first.click("Keep")
  open_list(second)
  second.click("Play Bank")
  press_all(second, "w s w w")
  win_first_forest(first, "w w")
  win_first_forest(second, "")
  expect second.texts(css(".summary"))
    == ["4 changes. It can be done in 2.", "Your best here is 2."]
  first.reload()
  expect listed(first) == ["Bank: Best 2, par 2"]
}

test "a forest that's deleted in one tab is closed in the other" {
  set_time_limit(120s)
  (first, second) = (open_bank(), open_game())
  first.click("Keep")
  open_list(second)
  second.click("Delete Bank")
  always(
    () => heading(first) != "",
    () => {
      second.click("Delete")
      wait(200ms)
    },
  )
  expect heading(first) == "Over the Bank" and listed(first).is_empty()
}

test "a win by a link that has been kept already is saved, without another Keep" {
  set_time_limit(120s)
  address = link_to(forests.copy_of("Over the Bank"), name: "Boto")
  tab = open_link(address)
  tab.click("Keep")
  choose_forest(tab, "5. The Dam")
  tab.visit(address)
  wait_for_verdict()
  win_first_forest(tab, "w s w w")
  expect tab.texts(css(".summary")) == ["4 changes. It can be done in 2."]
  expect tab.texts(css(".victory .primary")) == ["Keep"]
  tab.reload()
  expect listed(tab) == ["Boto: Best 4, par 2"]
}
