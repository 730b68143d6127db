import test_tabs { BoundingBox, css, open_tab, wait }
import ./helpers {
  canvas, give_advice, give_name, judgment, link_to, make_copy, open_copy, open_forest, open_game,
  open_link, outwait_repeats, paint, pixel_of, press_all, shown_advice, small_forest,
  wait_for_verdict, water_at, win_by_keys, win_first_forest,
}
import ./rules/helpers as forests

test "the forest is drawn in the middle of the canvas" with test_tabs {
  tab = open_tab("/")
  wait(100ms)
  box = tab.bounding_box(css("#forest"))
  expect tab.color_at(css(".layer-ground"), box.width / 2.0, box.height / 2.0).a == 255
  expect tab.color_at(css(".layer-ground"), 2.0, 2.0).a == 0
}

test "the forest and the controls share the window without overlapping" with test_tabs {
  (width, height) = each((390, 780), (360, 640), (844, 390), (1024, 600))
  tab = open_forest("The Keystone")
  tab.resize(width, height)
  forest = tab.bounding_box(css("#forest"))
  expect forest.width >= 340.0 and forest.height >= 220.0
  expect not tab.overflows_horizontally(css("html"))
  for box in tab.bounding_boxes(css("button")) {
    expect not box.overlaps(forest)
    expect box.x + box.width <= F64(width) and box.y + box.height <= F64(height)
  }
}

fn is_inside(inner: BoundingBox, outer: BoundingBox) -> Bool {
  outer.x <= inner.x
    and inner.x + inner.width <= outer.x + outer.width
    and outer.y <= inner.y
    and inner.y + inner.height <= outer.y + outer.height
}

// This is a small laptop's window, with the screen scaled up by a quarter.
test "what's said about a tile isn't cut off in a short window" with test_tabs {
  tab = open_game()
  tab.resize(1093, 490)
  pool = pixel_of(tab, 8, 3, water_at(2), grid: small_forest)
  tab.point_at(canvas, pool.x, pool.y)
  expect is_inside(tab.bounding_box(css(".survey")), tab.bounding_box(css(".heading")))
}

test "the news of a win doesn't run off a small phone that's held sideways" with test_tabs {
  set_time_limit(120s)
  tab = open_game()
  tab.resize(568, 320)
  win_by_keys(tab)
  expect is_inside(tab.bounding_box(css(".message")), tab.bounding_box(css("main")))
}

// The heights are on both sides of those at which the layout changes. This forest has long advice,
// and there's much to be said of its log's tile.
test "in a window of any shape, the message and the survey can be read in full" with test_tabs {
  set_time_limit(300s)
  width = each(320, 568, 760, 1280)
  tab = open_forest("The Keystone")
  for height in [320, 480, 481, 540, 700, 701, 900] {
    tab.resize(width, height)
    log = pixel_of(tab, 2, 6, 2.0)
    tab.point_at(canvas, log.x, log.y)
    if tab.is_visible(css(".survey")) {
      expect is_inside(tab.bounding_box(css(".survey")), tab.bounding_box(css(".heading")))
    }

    for keys in ["s", "shift+up shift+up shift+up shift+left shift+left shift+left shift+left"] {
      press_all(tab, keys)
      told = tab.bounding_box(css(".message"))
      expect is_inside(told, tab.bounding_box(css("main")))
      for box in tab.bounding_boxes(css(".heading, .controls, .tools")) {
        expect not box.overlaps(told)
      }
    }
  }
}

test "the longest name and advice can be read, and leave the forest and its buttons in view"
    with test_tabs {
  set_time_limit(120s)
  (width, height) = each((390, 800), (360, 640), (844, 390), (1280, 800))
  tab = open_link(
    link_to(forests.copy_of("The Dam"), name: "W".repeat(40), advice: "W".repeat(200))
  )
  tab.click("Keep")
  tab.resize(width, height)
  expect shown_advice(tab) == "W".repeat(200)
  expect not tab.overflows_horizontally(css("html, .heading, .advice"))

  // Scrolling takes it from its first line to its last.
  heading = tab.bounding_box(css(".heading"))
  expect tab.bounding_box(css(".advice")).y >= heading.y
  tab.scroll_by(css(".heading"), 0.0, 1000.0)
  advice = tab.bounding_box(css(".advice"))
  expect is_inside(
    BoundingBox { ..advice, y: advice.y + advice.height - 20.0, height: 20.0 },
    heading,
  )

  window = BoundingBox { x: 0.0, y: 0.0, width: F64(width), height: F64(height) }
  expect is_inside(heading, window) and tab.bounding_box(canvas).height >= 220.0
  for box in tab.bounding_boxes(css("#forest, .tide")) {
    expect is_inside(box, window) and not box.overlaps(heading)
  }
}

test "a small, wide window has room for the forest, in play and in the maker" with test_tabs {
  set_time_limit(120s)
  tab = if each(false, true) { open_copy("Over the Bank") } else { open_game() }
  for (width, height) in [(390, 380), (412, 400), (360, 340), (320, 256), (520, 500), (568, 320)] {
    tab.resize(width, height)
    forest = tab.bounding_box(canvas)
    expect forest.width >= 220.0 and forest.height >= 180.0
    expect not tab.overflows_horizontally(css("html"))
    tab.click("How to play")
    expect tab.count(css(".help")) == 1
    tab.press("escape")
  }
}

test "in the smallest window, a forest is won by clicks alone, and its copy is painted"
    with test_tabs {
  set_time_limit(120s)
  tab = open_game()
  tab.resize(320, 256)
  for _ in 0..2 { tab.click("Raise the river") }
  win_first_forest(tab, "")
  expect tab.texts(css(".verdict")) == ["2 changes. It can't be done in fewer."]
  tab.click("Next forest")
  outwait_repeats()
  make_copy(tab, "Over the Bank")
  outwait_repeats()
  paint(tab, "Ground of height 1", 6, 5, grid: small_forest)
  expect judgment(tab) == "Par 1"
}

type Showing = longest_advice | maker | win

// The sizes are the smallest allowed, and those on both sides of each change of layout.
test "in every window the forest has room, and every button is clear and within its width"
    with test_tabs {
  set_time_limit(300s)
  tab = open_copy("Over the Bank")
  give_name(tab, "Copy of Over the Bank", "W".repeat(40))
  give_advice(tab, "W".repeat(200))
  wait_for_verdict()
  match each(Showing.longest_advice, Showing.maker, Showing.win) {
    :longest_advice => press_all(tab, "p shift+up")
    :maker => paint(tab, "Branch at 2", 2, 2, grid: small_forest)
    :win => {
      tab.press("p")
      win_by_keys(tab)
    }
  }

  for width in [320, 390, 480, 555, 556, 602, 603, 626, 627, 1280] {
    for height in [256, 380, 480, 481, 555, 701] {
      tab.resize(width, height)
      (forest, told) = (tab.bounding_box(canvas), tab.bounding_box(css(".message")))
      expect forest.width >= 220.0 and forest.height >= 180.0
      expect not tab.overflows_horizontally(css("html, .heading, .shelves, .message-bar"))
      for box in tab.bounding_boxes(css("button")) {
        expect not box.overlaps(told) and 0.0 <= box.x and box.x + box.width <= F64(width)
      }

      for box in tab.bounding_boxes(css(".heading, .controls, .tools")) {
        expect not box.overlaps(forest)
      }
    }
  }
}

test "a window that has room for the forest beside the panel keeps it there" with test_tabs {
  set_time_limit(120s)
  is_maker = each(false, true)
  tab = if is_maker { open_copy("Over the Bank") } else { open_game() }
  for (width, height, in_play, in_maker) in [
    (390, 800, 390, 390), (556, 481, 220, 220), (603, 320, 221, 220), (667, 320, 285, 261),
    (1280, 800, 928, 928),
  ] {
    tab.resize(width, height)
    expect tab.bounding_box(canvas).width.round() == F64(if is_maker { in_maker } else { in_play })
    expect tab.bounding_box(css("main")).height == F64(height)
  }
}

test "the question about deleting the longest name fits the smallest window" with test_tabs {
  set_time_limit(120s)
  tab = open_copy("Over the Bank")
  give_name(tab, "Copy of Over the Bank", "W".repeat(40))
  tab.resize(320, 256)
  tab.click("Forests")
  tab.click("Delete {"W".repeat(40)}")
  expect not tab.overflows_horizontally(css("html, dialog"))
}

// If they were run together, both words would fit on one line.
test "the spaces inside advice are shown as they were saved" with test_tabs {
  set_time_limit(120s)
  heights = [1, 150].map(spaces => {
    tab = open_link(link_to(forests.copy_of("The Dam"), advice: "Wait.{" ".repeat(spaces)}Go."))
    tab.bounding_box(css(".advice")).height
  })

  expect heights[1] > 1.5 * heights[0]
}

test "random presses never break the page" with test_tabs {
  set_time_limit(120s)
  open_forest("The Keystone").run_random_steps(40)
}
