import test_tabs { BrowserTab, css, wait }
import ./helpers {
  changes, choose_forest, level, message, open_game, outwait_repeats, press_all, wait_for_verdict,
  wait_for_victory, win_by_keys, win_first_forest,
}
import ./rules/game { Game }
import ./rules/grid { Direction }
import ./rules/solver

with test_tabs

fn stars_shown(tab: BrowserTab) -> Int { tab.count(css(".victory .earned")) }

test "a win in par earns three stars, and leads on to the next forest" {
  tab = open_game()
  win_first_forest(tab, "w w")
  expect stars_shown(tab) == 3
  expect tab.texts(css(".summary")) == ["2 changes. It can't be done in fewer."]
  tab.press("enter")
  expect tab.is_visible("Under the Boughs") and tab.is_disabled("Undo")
  expect (changes(tab), level(tab), message(tab)) == ("0", "3", "Swim to your calf.")
  press_all(tab, "s")
  expect level(tab) == "2"
}

test "a worse win earns fewer stars, and leaves the best score alone" {
  set_time_limit(120s)
  tab = open_game()
  win_first_forest(tab, "w s w w")
  expect stars_shown(tab) == 2
  tab.click("Play again")
  win_first_forest(tab, "w s w s w w")
  expect stars_shown(tab) == 1
  expect tab.texts(css(".summary")) == ["6 changes. It can be done in 2.", "Your best here is 4."]
}

test "the dialog stays closed once it's dismissed, and there's still a way on" {
  tab = open_game()
  win_first_forest(tab, "w w")
  tab.press("escape")
  wait(2s)
  expect tab.count(css(".victory")) == 0
  tab.click("Next forest")
  expect tab.is_visible("Under the Boughs")
}

test "undoing a win before its dialog has come calls the dialog off" {
  tab = open_game()
  win_by_keys(tab)
  tab.press("z")
  wait(5s)
  expect tab.count(css(".victory")) == 0 and message(tab) == "Swim to your calf."
}

table arrow_key(direction: Direction) -> Str {
  :north => "up"
  :east  => "right"
  :south => "down"
  :west  => "left"
}

// Plays by the keys as the hints say, and keeps `attempt` in step with the page.
fn win_by_hints(tab: BrowserTab, take attempt: Game) {
  while not attempt.is_won() {
    hint = solver.hint(attempt)
    goal = match hint {
      :fetch_calf => copy attempt.calf
      :swim_home(tile) => tile
      :change(move) => move.tile
      :dead_end | :cannot_tell => panic("the hints gave out")
    }

    for tile in attempt.route_to(goal) else panic("a hint points out of reach") {
      if attempt.is_won() { return }
      way = Direction.all.first_where(
        way => attempt.water.forest.grid.step(attempt.mother, way) == tile
      )
      tab.press(arrow_key(way else panic("a route has no gaps")))
      expect attempt.swim(tile)
    }

    if hint is :change(move) {
      tab.press(if move.tide == :rise { "w" } else { "s" })
      _ = attempt.change(move.tide)
    }
  }
}

test "the last star is celebrated in the twelve, and not in a made forest" {
  set_time_limit(300s)
  tab = open_game()
  pars = puzzles[..11].map(puzzle => "\"{puzzle.name}\":{puzzle.par}")
  tab.store(:local, "scores", `{"fewest":{` + pars.join(",") + `}}`)
  tab.reload()
  choose_forest(tab, "12. The Great Flood")
  expect tab.is_visible("Forest 12 of 12")
  win_by_hints(tab, puzzles[11].start())
  wait_for_victory(tab)
  expect tab.texts(css(".summary")) == [
    "12 changes. It can't be done in fewer.",
    "You've won every star. The whole river is yours.",
  ]
  expect tab.texts(css(".victory button")) == ["Play again", "See all the forests"]
  tab.click(css(".victory .primary"))
  expect tab.texts(css("#total")) == ["36 of 36 stars"]

  outwait_repeats()
  tab.click("Copy Over the Bank")
  wait_for_verdict()
  tab.click("Play")
  win_first_forest(tab, "w w")
  expect tab.texts(css(".summary")) == ["2 changes. It can't be done in fewer."]
}
