import test_tabs { BrowserTab, css, open_tab }

// Every frame is really painted, so the tests ask for few of them.
pub fn open_game() -> BrowserTab {
  tab = open_tab("/")
  tab.set_frame_rate(2)
  tab
}

// Presses each of the keys, which have spaces between them.
pub fn press_all(tab: BrowserTab, keys: Str) {
  for key in keys.words() { tab.press(key) }
}

pub fn message(tab: BrowserTab) -> Text { tab.texts(css(".message")).join("") }
pub fn changes(tab: BrowserTab) -> Text { tab.texts(css("#changes")).join("") }

pub fn level(tab: BrowserTab) -> Text {
  tab.attribute(css(".gauge"), "aria-valuenow") else panic("the gauge has no reading")
}

// These win the first forest, once the river is at 3.
pub const to_first_calf = "up up up up right right right right right up"
pub const from_first_calf = "down down down down down"
