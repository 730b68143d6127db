import test_tabs { BrowserTab, css, wait }
import ./helpers { give_name, heading, judgment, listed, open_copy, open_link, paint, small_forest }
import ./rules/helpers as forests

with test_tabs

// Gives the link that's shown and copied, from its path on.
fn shared_by(tab: BrowserTab) -> Text {
  tab.click("Share")
  wait(100ms)
  whole = tab.value("Link")
  expect tab.copied() == whole
    and whole.starts_with("http")
    and tab.has_text(css("dialog"), "Copied.")
  tab.click("Done")
  "/#{whole.cut_text("/#").1 else panic("the link has no fragment")}"
}

test "a shared link opens the same forest in another browser, which can keep it and pass it on" {
  set_time_limit(120s)
  name: made.Name = "Boto's <b> & 100% 🐬"
  tab = open_copy("Over the Bank")
  paint(tab, "Ground of height 1", 6, 5, grid: small_forest)
  give_name(tab, "Copy of Over the Bank", name)
  expect judgment(tab) == "Par 1"
  address = shared_by(tab)

  var drawn = forests.copy_of("Over the Bank")
  drawn.paint(forests.at(drawn, 6, 5), :ground(:land(1)))
  expect link.read(address[2..]) == Made { name, design: drawn }

  friend = open_link(address, browser: "phone")
  expect heading(friend) == name and friend.texts(css("#par")) == ["1"]
  expect listed(friend).is_empty()
  friend.press("escape")
  friend.click("Keep")
  expect shared_by(friend) == address and listed(friend) == ["{name}: Par 1"]
}

test "only a forest that has a par can be shared" {
  set_time_limit(120s)
  tab = open_copy("The Dam")
  expect judgment(tab) == "Par 7" and tab.is_enabled("Share")
  paint(tab, "Nothing on it", 6, 6)
  expect tab.is_disabled("Share")
  expect judgment(tab) == "There's no way to win." and tab.is_disabled("Share")
}

test "keeping a link again doesn't undo the edits to the forest that was kept from it" {
  set_time_limit(120s)
  address = helpers.link_to(forests.copy_of("The Dam"))
  tab = open_link(address)
  tab.click("Keep")
  tab.click("Back to the maker")
  paint(tab, "Nothing on it", 6, 6)
  wait(200ms)
  tab.visit(address)
  wait(200ms)
  tab.click("Keep")
  expect listed(tab) == ["Boto: There's no way to win.", "Boto: Par 7"]
}
