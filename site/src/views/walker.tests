import test_tabs { BoundingBox, BrowserTab, css, open_tab, wait }
import ../playing { expect_diagram_from, headline, places, press_keys, walk_cards, walk_keys }

with test_tabs

// Whether the traveler and any question mark are clear of the middle of one of a thing's strokes.
fn shows(tab: BrowserTab, thing: Str, stroke: Str) -> Bool {
  box = tab.bounding_box(css("[data-thing={thing}] [data-stroke={stroke}]"))
  middle = BoundingBox {
    x: box.x + box.width / 2.0,
    y: box.y + box.height / 2.0,
    width: 1,
    height: 1,
  }

  not tab.bounding_boxes(css(".traveler, .puzzled")).any(it => it.overlaps(middle))
}

test "the traveler stops beside the cat, and not on its tail" {
  tab = open_tab("/?village=98")
  walk_cards(tab, [1, 4, 0])
  expect headline(tab) == "A fine cat, but not the mountain."
  expect shows(tab, "cat", "curl")
}

test "the traveler faces the tortoise in its painting, after passing it on the right" {
  tab = open_tab("/?village=121")
  walk_cards(tab, [3, 1, 2, 4, 0])
  expect headline(tab) == "The tortoise, just like the sketch!"
  expect tab.attribute(css(".traveler > g"), "transform") == "scale(-1 1)"
}

test "a traveler who shrugs at the lantern comes to rest beside it" {
  tab = open_tab("/?village=7")
  walk_cards(tab, [3, 4])
  expect headline(tab) == "A fine lantern, but not the bridge."
  expect shows(tab, "lantern", "peak") and shows(tab, "lantern", "ring")
  expect tab.count(css(".puzzled")) == 1
  expect tab.texts(css(".why"))[1]
    == "There was no other peak in sight. Trees hid the teahouse and the well."

  // They still looked from the lantern's middle.
  expect_diagram_from(tab, "lantern")
}

test "a traveler who shrugs at the snail leaves its curl in view, on either sheet" {
  tab = open_tab("/?village=8")
  (width, height) = each((1280, 800), (390, 664))
  tab.resize(width, height)
  walk_cards(tab, [5, 4])
  expect headline(tab) == "A fine snail, but not the cat." and tab.count(css(".puzzled")) == 1
  expect shows(tab, "snail", "curl")
}

test "two who reach the cat rest clear of each other and of its strokes, on either sheet" {
  tab = open_tab("/?village=30&travelers=2")
  (width, height) = each((1280, 800), (390, 664))
  tab.resize(width, height)
  expect places(tab)[1] == "pine" and shows(tab, "pine", "line")
  walk_keys(tab, "a")
  expect places(tab) == ["cat", "cat"] and shows(tab, "cat", "arch") and shows(tab, "cat", "curl")
  both = tab.bounding_boxes(css(".traveler"))
  expect not both[0].overlaps(both[1])
}

test "one may shrug while the other walks, and the mark goes once they have both arrived" {
  set_time_limit(120s)
  tab = open_tab("/?village=103&travelers=2")
  walk_keys(tab, "orl")
  expect places(tab) == ["heron", "stream"]
  expect tab.attribute(css(".puzzled"), "data-role") == "friend"
  walk_keys(tab, "l")
  expect places(tab) == ["scarecrow", "stream"] and tab.count(css(".puzzled")) == 0
}

test "both look for each gesture at once, from their own places" {
  tab = open_tab("/?village=3&travelers=2")
  tab.set_frame_rate(10)
  press_keys(tab, "aal")
  expect tab.count(css(".air .stroke")) == 3
  tab.press("g")
  wait(2s)
  expect tab.count(css(".air .stroke")) == 4 and tab.count(css(".reach")) == 2
}

// Either figure has to fit the box that art/seating.tests takes it to be, whichever way it faces.
test "the two have different outlines, and keep inside their boxes" {
  tab = open_tab("/?village=3&travelers=2")
  outlines = ["traveler", "friend"].map(
    role => tab.attribute(
      css(".traveler[data-role={role}] > g > g:last-child path:nth-child(2)"),
      "d",
    )
  )
  expect outlines[0] != outlines[1]
  scale = tab.bounding_box(css("#painting")).width / 1000.0
  for box in tab.bounding_boxes(css(".traveler")) {
    expect box.width / scale <= 54.0 and box.height / scale <= 78.0
  }
}
