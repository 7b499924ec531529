// What each window shows, in the layouts that site/layouts.css names.
import test_tabs { BoundingBox, BrowserTab, css, open_blank_tab, open_tab, wait }
import ./playing {
  crossed_out, detail, expect_diagram_from, headline, press_cards, press_keys, row, walk_cards,
  walk_keys, walk_row,
}

with test_tabs

fn open_touch_screen(address: Str) -> BrowserTab {
  tab = open_blank_tab()
  tab.add_touch_screen()
  tab.visit(address)
  tab
}

// The look's buttons are larger for a finger, so a test of the layout is run both ways.
fn open_each_device(address: Str) -> BrowserTab {
  if each(true, false) { open_touch_screen(address) } else { open_tab(address) }
}

// All that's needed to play is inside the window, with the page at its top, and nothing overlaps.
fn expect_to_fit(tab: BrowserTab, width: Int, height: Int) {
  parts = [
    "h1", "nav > *", ".sketch", ".headline", ".detail", ".scene", ".hand .tile", ".slots li",
    ".actions button",
  ]
  expect parts.all(part => tab.is_visible(css(part)))
  boxes = parts.flat_map(part => tab.bounding_boxes(css(part)))
  for i, box in boxes {
    expect box.x >= 0.0 and box.x + box.width <= F64(width)
    expect box.y >= 0.0 and box.y + box.height <= F64(height)
    expect boxes[..i].filter(other => other.overlaps(box)) == []
  }

  for story in tab.bounding_boxes(css(".advice, .diary")) {
    expect boxes.filter(box => box.overlaps(story)) == []
  }

  expect not tab.overflows_horizontally(css("html"))
}

// Sideways phones, with and without the browser's bars, and then other windows.
const windows = [
  (568, 320), (640, 360), (667, 375), (740, 360), (844, 330), (844, 390), (932, 430),
  (700, 500), (700, 501), (1280, 500), (1280, 501), (1024, 768), (1280, 800), (390, 800),
  (768, 1024),
]

// Upright phones from the smallest up, in every shape from nearly square to very tall.
const upright_windows: List<(Int, Int)> = [360, 390, 430, 600, 620].flat_map(
  width => [640, 664, 721, 781, 861, 932].map(height => (width, height))
)

fn expect_to_fit_every_window(tab: BrowserTab) {
  for (width, height) in upright_windows + windows {
    tab.resize(width, height)
    expect_to_fit(tab, width, height)
  }
}

fn is_in_window(box: BoundingBox, height: Int) -> Bool {
  box.y >= 0.0 and box.y + box.height <= F64(height)
}

// The whole village and a line of the story are both in the window, and neither is on the other.
fn expect_village_with_line(tab: BrowserTab, height: Int, line: Str = ".studied") {
  (village, box) = (tab.bounding_box(css(".scene")), tab.bounding_box(css(line)))
  expect is_in_window(village, height) and is_in_window(box, height)
  expect not box.overlaps(village)
}

type Side = beside | above | below

// Which side of the village a part of the page is on. What's beside it is to its left.
fn side_of(tab: BrowserTab, part: Str) -> Side? {
  (box, village) = (tab.bounding_box(css(part)), tab.bounding_box(css(".scene")))
  if box.y + box.height <= village.y { return :above }
  if box.y >= village.y + village.height { return :below }
  if box.x + box.width <= village.x { :beside } else { none }
}

test "a phone gets a tall sheet, with the longest row and its button on the screen" {
  tab = open_each_device("/?village=12")
  tab.resize(each(320, 390), 800)
  press_cards(tab, [0, 1, 2, 3, 4])
  expect tab.attribute(css("#painting"), "viewBox") == "0 0 700.0 1130.0"
  expect not tab.overflows_horizontally(css("html"))
  button = tab.bounding_box("Send them off")
  expect button.y + button.height <= 800.0
}

test "a phone's album button has just its picture or just its name" {
  set_time_limit(120s)
  tab = open_tab("/?village=12")
  for (width, height, has_picture, has_name) in [
    (374, 700, true, false),
    (844, 390, true, false),
    (375, 700, false, true),
    (420, 800, false, true),
    (421, 800, true, true),
  ] {
    tab.resize(width, height)
    expect tab.is_visible(css(".album svg")) == has_picture

    // A name that's only for a screen reader is cut down to a pixel.
    expect (tab.bounding_box(css(".album span")).width > 1.0) == has_name
  }
}

test "the sketch is beside the village, unless the window is over 600 wide or very tall" {
  set_time_limit(120s)
  (tall, wide) = ("0 0 700.0 1130.0", "0 0 1000.0 830.0")
  tab = open_tab("/?village=12")
  for (width, height, side, sheet) in [
    (390, 780, Side.beside, tall),
    (390, 781, Side.above, tall),
    (600, 800, Side.beside, tall),
    (601, 800, Side.above, wide),
  ] {
    tab.resize(width, height)
    expect side_of(tab, ".sketch") == side and tab.attribute(css("#painting"), "viewBox") == sheet
  }
}

test "the hand is beside the village from 540 wide in a low window, and from 641 in any other" {
  set_time_limit(120s)
  tab = open_tab("/?village=12")
  for (width, height, side) in [
    (540, 400, Side.beside),
    (641, 501, Side.beside),
    (539, 400, Side.below),
    (640, 501, Side.below),
  ] {
    tab.resize(width, height)
    expect side_of(tab, ".hand") == side
  }
}

test "a phone held sideways shows the village and the controls together" {
  set_time_limit(120s)
  tab = open_each_device("/?village=500")
  tab.resize(844, 390)
  press_cards(tab, [4, 0, 2, 5, 1])
  expect_to_fit(tab, 844, 390)
  walk_row(tab)
  expect tab.texts(css(".actions button")) == ["Start over", "Hint", "One fewer"]
  expect_to_fit(tab, 844, 390)

  // The story's last line needs a scroll, and the village stays in view to show what they saw.
  tab.click(css(".diary li:last-child button"))
  expect tab.bounding_box(css("h1")).y < 0.0
  expect is_in_window(tab.bounding_box(css(".scene")), 390)
}

test "an upright phone shows the village with the controls, and with the story's last line" {
  set_time_limit(120s)
  (width, height) = each((390, 664), (360, 640))
  tab = open_each_device("/?village=500")
  tab.resize(width, height)
  press_cards(tab, [4, 0, 2, 5, 1])
  expect_to_fit(tab, width, height)
  walk_row(tab)
  expect headline(tab) == "A fine stream, but not the waterwheel."
  expect tab.texts(css(".actions button")) == ["Start over", "Hint", "One fewer"]
  expect_to_fit(tab, width, height)
  expect tab.bounding_boxes(css(".tile, .primary")).all(it => it.height >= 44.0)
  if width == 390 { expect tab.bounding_box(css(".scene")).width >= 240.0 }

  tab.scroll_by(css("html"), 0, 1000)
  tab.click(css(".diary li:last-child button"))
  expect_village_with_line(tab, height)
  expect side_of(tab, ".studied") == :below and tab.is_visible(css(".survey"))
}

test "the village and the controls are in view together, in each window and at each stage" {
  set_time_limit(400s)

  // The waterwheel has the longest name.
  tab = open_each_device("/?village=500")
  press_cards(tab, [4, 0, 2, 5, 1])
  expect_to_fit_every_window(tab)
  walk_row(tab)
  expect_to_fit_every_window(tab)
  for _ in 0..4 { tab.click("Hint") }
  walk_row(tab)
  expect headline(tab) == "The waterwheel, just like the sketch!"
  expect_to_fit_every_window(tab)
}

test "both sketches, the village and the controls are in view, in each window and at each stage" {
  set_time_limit(600s)

  // The moon gate and the waterwheel make the longest headlines.
  tab = open_each_device("/?village=139&travelers=2")
  expect tab.count(css(".sketch")) == 2
  press_keys(tab, "aolco")
  expect_to_fit_every_window(tab)
  walk_row(tab)
  expect headline(tab)
    == "Neither is right. The traveler is at the waterwheel, and the friend at the moon gate."
  expect_to_fit_every_window(tab)
  tab.click("Hint")
  expect_to_fit_every_window(tab)
  for _ in 0..4 { tab.click("Hint") }
  walk_row(tab)
  expect headline(tab) == "The moon gate and the waterwheel, just like the sketches!"
  expect_to_fit_every_window(tab)
}

test "the line that says which gesture went fits in each window, with the longest headlines" {
  set_time_limit(600s)
  (address, keys) = each(("500", "calcr"), ("139&travelers=2", "aolco"))
  tab = open_each_device("/?village={address}")
  walk_keys(tab, keys)
  tab.set_storage_full(true)
  tab.click("One fewer")
  walk_row(tab)
  expect detail(tab).contains("crosses out") and detail(tab).contains("Your work isn't saved.")
  expect_to_fit_every_window(tab)
}

test "the whole warning fits under the longest headlines, in the tightest windows" {
  set_time_limit(240s)
  (address, keys) = each(("500", "calcr"), ("139&travelers=2", "aolco"))
  tab = open_each_device("/?village={address}")
  tab.set_storage_full(true)
  walk_keys(tab, keys)
  expect detail(tab) == "This browser isn't saving your work, so it will be lost if you leave."
  for (width, height) in [(360, 640), (360, 721), (568, 320), (700, 501)] {
    tab.resize(width, height)
    expect_to_fit(tab, width, height)
    if height > width {
      expect is_in_window(tab.bounding_box(css(".to-story")), height)
    }
  }
}

test "a small phone has room for One fewer" {
  set_time_limit(120s)
  (width, height) = each((390, 664), (360, 640))
  tab = open_each_device("/?village=30&travelers=2")
  tab.resize(width, height)
  walk_keys(tab, "a")
  expect tab.texts(css(".actions button")) == ["Start over", "Hint", "One fewer"]
  expect tab.bounding_boxes(css(".actions button")).all(it => it.height >= 44.0)
  expect_to_fit(tab, width, height)
  tab.click("One fewer")
  expect crossed_out(tab) == [1] and row(tab) == ["arch"]
  expect_to_fit(tab, width, height)
}

test "on any upright phone, the whole village shows with each line of the story" {
  set_time_limit(400s)
  tab = open_each_device("/?village=500")
  walk_cards(tab, [4, 0, 2, 5, 1])

  // A pointer that rested on the story would choose a line of its own.
  tab.hover(css("h1"))
  for (width, height) in upright_windows {
    tab.resize(width, height)
    tab.scroll_by(css("html"), 0, 1000)
    expect is_in_window(tab.bounding_box(css(".scene")), height)

    // Going back up the story by the keyboard mustn't leave a line behind the village.
    for number in reverse 1..=5 {
      tab.press_in(css(".diary li:nth-child({number}) button"), "enter")
      expect_village_with_line(tab, height)
    }
  }
}

test "two travelers can be sent across on a small phone, and each line of their story studied" {
  set_time_limit(240s)
  (width, height) = each((390, 664), (360, 640))
  tab = open_each_device("/?village=30&travelers=2")
  tab.resize(width, height)
  press_cards(tab, [5, 0, 2, 3, 4])
  expect_to_fit(tab, width, height)
  walk_row(tab)
  expect headline(tab) == "The pumpkin and the moon gate, just like the sketches!"
  expect_to_fit(tab, width, height)
  expect tab.bounding_boxes(css(".tile, .primary")).all(it => it.height >= 44.0)

  tab.click("The story of the walk is below")
  for (number, what, why, from) in [
    (
      3,
      "Traveler: They regard a stretching cat, politely.",
      "It was the only arch in sight.",
      "well",
    ),
    (
      2,
      "Friend: They feel small below the mountain.",
      "It was the only peak in sight. Trees hid the well.",
      "pine",
    ),
  ] {
    tab.click(css(".diary li:nth-child({number}) button"))
    expect tab.texts(css(".studied .what, .studied .why")) == [what, why]
    expect_diagram_from(tab, from)
    expect_village_with_line(tab, height)
  }
}

test "the whole village shows with each of ten lines, on a desktop as on a phone" {
  set_time_limit(400s)
  tab = open_each_device("/?village=139&travelers=2")
  walk_keys(tab, "aolco")
  for (width, height) in windows[..]
      + [(1280, 600), (1366, 650), (1920, 1080), (360, 640), (430, 932)] {
    tab.resize(width, height)

    // The village doesn't scroll, so no line comes under a pointer that rests there.
    tab.hover(css(".scene"))
    for number in [10, 9, 5, 2, 1] {
      tab.press_in(css(".diary li:nth-child({number}) button"), "enter")
      expect_village_with_line(tab, height)
    }
  }
}

test "after a walk, an upright phone says that its story is below, and a press leads there" {
  set_time_limit(120s)
  cue = "The story of the walk is below"
  tab = open_each_device("/?village=30&travelers={each(1, 2)}")
  tab.resize(390, 664)
  expect not tab.is_visible(cue)
  walk_keys(tab, "pa")
  (buttons, line) = (tab.bounding_box(css(".actions")), tab.bounding_box(cue))
  expect is_in_window(line, 664) and line.y >= buttons.y + buttons.height
  expect tab.bounding_box(css("h1")).y >= 0.0 and tab.bounding_box(css(".scene")).width >= 240.0

  tab.click(cue)
  wait(1s)
  expect_village_with_line(tab, 664, line: ".diary li:first-child")
}

test "the line that points to the story is in view in every upright window" {
  set_time_limit(240s)
  tab = open_each_device("/?village=139&travelers={each(1, 2)}")
  walk_keys(tab, "aolco")
  for (width, height) in upright_windows {
    tab.resize(width, height)
    expect is_in_window(tab.bounding_box(css(".to-story")), height)
  }
}

test "on a touch screen, the line that points to the story and the buttons are in view" {
  set_time_limit(120s)
  travelers = each(1, 2)
  tab = open_touch_screen("/?village=30&travelers={travelers}")
  walk_keys(tab, "a")
  for (width, height) in [(360, 740), (390, 844), (412, 915), (768, 1024), (390, 664)] {
    tab.resize(width, height)
    expect is_in_window(tab.bounding_box("The story of the walk is below"), height)
  }

  expect tab.bounding_box(css(".scene")).width >= 240.0
  expect tab.bounding_boxes(css(".tile, .primary")).all(it => it.height >= 44.0)
  tab.resize(568, 320)
  expect tab.texts(css(".actions button")) == ["Start over", "Hint", "One fewer"]
  expect_to_fit(tab, 568, 320)
}
