import test_tabs { BrowserTab, css, wait }
import ./helpers {
  advice_box, give_advice, give_name, heading, link_to, listed, open_copy, open_game, open_link,
  paint, shared_link, shown_advice, shown_verdict, small_forest, wait_for_verdict,
}
import ./rules/helpers as forests
import ./words

with test_tabs

test "a shared link opens the same forest in another browser, which can keep it and pass it on" {
  set_time_limit(120s)
  name: made.Name = "Boto's <b> & 100% 🐬"
  tab = open_copy("Over the Bank")
  paint(tab, "Ground of height 1", 6, 5, grid: small_forest)
  give_name(tab, "Copy of Over the Bank", name)
  expect shown_verdict(tab) == "Par 1"
  address = shared_link(tab)

  var design = forests.copy_of("Over the Bank")
  design.paint(forests.at(design, 6, 5), :ground(:land(1)))
  expect link.read(address[2..]) == Made { name, design }

  friend = open_link(address, browser: "phone")
  expect heading(friend) == name and friend.texts(css("#par")) == ["1"]
  expect listed(friend).is_empty()
  friend.press("escape")
  friend.click("Keep")
  expect shared_link(friend) == address and listed(friend) == ["{name}: Par 1"]
}

test "only a forest that has a par can be shared" {
  set_time_limit(120s)
  tab = open_copy("The Dam")
  expect shown_verdict(tab) == "Par 7" and tab.is_enabled("Share")
  paint(tab, "Nothing on it", 6, 6)
  expect tab.is_disabled("Share")
  expect shown_verdict(tab) == "There's no way to win." and tab.is_disabled("Share")
}

test "keeping a link again doesn't undo the edits to the forest that was kept from it" {
  set_time_limit(120s)
  address = link_to(forests.copy_of("The Dam"))
  tab = open_link(address)
  tab.click("Keep")
  tab.click("Back to the maker")
  paint(tab, "Nothing on it", 6, 6)
  wait(200ms)
  tab.visit(address)
  wait_for_verdict()
  tab.click("Keep")
  expect listed(tab) == ["Boto: There's no way to win.", "Boto: Par 7"]
}

test "a link brings its advice, which is kept, can be edited and is passed on" {
  set_time_limit(120s)
  advice = "Mind the gap. <b>100%</b> & 🐬"
  tab = open_copy("The Dam")
  give_advice(tab, "  {advice}  ")
  address = shared_link(tab)

  friend = open_link(address, browser: "phone")
  expect shown_advice(friend) == advice and friend.texts(css("#par")) == ["7"]
  expect friend.count(css(".advice *")) == 0
  friend.click("Keep")
  wait(200ms)
  friend.reload()
  wait(300ms)
  expect shown_advice(friend) == advice and shared_link(friend) == address
  friend.click("Back to the maker")
  friend.click("Advice")
  expect friend.value(advice_box) == advice
}

// Opens a link to one and the same forest with this advice, and keeps it.
fn keep_with(tab: BrowserTab, advice: made.Advice?) {
  tab.visit(link_to(forests.copy_of("Over the Bank"), advice: advice))
  wait_for_verdict()
  tab.click("Keep")
  wait(200ms)
}

test "Keep ends in a forest that has the link's advice, and writes over no other's" {
  set_time_limit(120s)
  tab = open_game()
  for _ in 0..2 {
    keep_with(tab, none)
    expect shown_advice(tab) == words.usual_advice
    keep_with(tab, "Up twice.")
    expect shown_advice(tab) == "Up twice."
  }

  expect listed(tab).size == 2
  tab.press("escape")
  tab.click("Back to the maker")
  give_advice(tab, "My own.")
  keep_with(tab, "Up twice.")
  expect shown_advice(tab) == "Up twice." and listed(tab).size == 3
  tab.click(css("#my-forests li:nth-child(2) [aria-label=\"Play Boto\"]"))
  expect shown_advice(tab) == "My own."
}
