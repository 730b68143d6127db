import test_tabs { css, wait }
import ./helpers {
  canvas, changes, choose_forest, click_at, heading, level, link_to, low_pixel_of, message,
  open_game, open_link, press_all, wait_for_verdict, water_at,
}
import ./rules/helpers as forests

with test_tabs

test "a link starts its forest, with its name, its levels and a par that's worked out" {
  set_time_limit(120s)
  tab = open_link(link_to(forests.copy_of("The Dam"), name: "Boto's <b> & 100% 🐬"))
  expect heading(tab) == "Boto's <b> & 100% 🐬" and tab.count(css("dialog")) == 0
  expect (tab.texts(css("#par")), level(tab)) == (["7"], "2")
  expect tab.texts(css(".gauge-mark")) == ["3", "2", "1"]
  expect tab.name_of(canvas)
    == "The forest. The mother is at column 6, row 9, and the calf is at column 8, row 3."
  expect tab.stored_keys(:local).is_empty()
}

test "a link that's damaged or has no par gets a message, and alters nothing" {
  set_time_limit(120s)
  whole = link_to(forests.copy_of("The Dam"))
  (address, reason) = each(
    (whole.first_bytes(whole.size - 1), "cut short"),
    (whole.first_bytes(11), "cut short"),
    ("/#forest=%ff%", "cut short"),
    (whole.replace(".L32", ".L34"), "cut short or altered"),
    (link_to(forests.design_of("0~M 0T 0C")), "There's no way to win."),
    (link_to(forests.design_of("0~M 0C")), "Swimming alone wins."),
  )
  tab = open_link(address)
  expect tab.is_visible("That link can't be opened") and tab.has_text(css("dialog p"), reason)
  tab.click("Close")
  expect heading(tab) == "Over the Bank" and tab.count(css("dialog")) == 0 and tab.address() == "/"
  expect tab.stored_keys(:local).is_empty()
}

test "a link's forest outlasts a reload, until another is chosen" {
  set_time_limit(120s)
  tab = open_game()
  tab.visit(link_to(forests.two_logs()))
  wait_for_verdict()
  tab.reload()
  wait(200ms)
  expect heading(tab) == "Boto"
  choose_forest(tab, "5. The Dam")
  tab.reload()
  wait(200ms)
  expect heading(tab) == "The Dam"
}

test "a made forest has hints and undo, and a hint that's overtaken is never shown" {
  set_time_limit(120s)
  tab = open_link(link_to(forests.two_logs()))
  press_all(tab, "h")
  wait(100ms)
  expect message(tab) == "Swim to the ring, and then raise the river."
  press_all(tab, "h right")
  wait(100ms)
  expect message(tab) == "Together again! Now swim back to the main channel."
  press_all(tab, "h")
  wait(100ms)
  expect message(tab) == "There's no way to win from here. Restart, and leave the calf waiting."
  press_all(tab, "r w h z")
  wait(100ms)
  expect (message(tab), changes(tab)) == ("Swim to your calf.", "0")
}

// In full relief, the ground south of the mother and of the channel would hide them both.
test "where both dolphins have to stop a log, clicks on the hints' rings win in par" {
  set_time_limit(120s)
  tab = open_link(link_to(forests.two_logs()))
  expect tab.texts(css("#par")) == ["1"]
  click_at(tab, low_pixel_of(tab, 3, 6, water_at(1)))
  expect tab.name_of(canvas)
    == "The forest. The mother is at column 3, row 6, and the calf is at column 3, row 3."
  press_all(tab, "h")
  wait(100ms)
  expect message(tab) == "Stay here, and raise the river."
  press_all(tab, "w")
  click_at(tab, low_pixel_of(tab, 3, 3, water_at(2)))
  click_at(tab, low_pixel_of(tab, 1, 5, water_at(2)))
  wait(8s)
  expect tab.texts(css(".summary")) == ["1 change. It can't be done in fewer."]
}
