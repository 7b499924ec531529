import test_tabs { BoundingBox, BrowserTab, css, open_tab }
import ../playing { direct, headline }

with test_tabs

// Whether the traveler and any question mark are clear of the middle of one of a thing's strokes.
fn shows(tab: BrowserTab, thing: Str, stroke: Str) -> Bool {
  box = tab.bounding_box(css("[data-thing={thing}] [data-stroke={stroke}]"))
  middle = BoundingBox {
    x: box.x + box.width / 2.0,
    y: box.y + box.height / 2.0,
    width: 1,
    height: 1,
  }

  not tab.bounding_boxes(css(".traveler, .puzzled")).any(it => it.overlaps(middle))
}

test "the traveler stops beside the cat, and not on its tail" {
  tab = open_tab("/?village=98")
  direct(tab, [1, 4, 0])
  expect headline(tab) == "A fine cat, but not the mountain."
  expect shows(tab, "cat", "curl")
}

test "the traveler faces the tortoise in its painting, after passing it on the right" {
  tab = open_tab("/?village=121")
  direct(tab, [3, 1, 2, 4, 0])
  expect headline(tab) == "The tortoise, just like the sketch!"
  expect tab.attribute(css(".traveler > g"), "transform") == "scale(-1 1)"
}

test "a traveler who shrugs at the lantern comes to rest beside it" {
  tab = open_tab("/?village=7")
  direct(tab, [3, 4])
  expect headline(tab) == "A fine lantern, but not the bridge."
  expect shows(tab, "lantern", "peak") and shows(tab, "lantern", "ring")
  expect tab.count(css(".puzzled")) == 1
  expect tab.texts(css(".why"))[1]
    == "There was no other peak in sight. Trees hid the teahouse and the well."

  // They still looked from the lantern's middle.
  eye = ["cx", "cy"].filter_map(name => tab.attribute(css(".reach"), name))
  expect tab.attribute(css("[data-thing=lantern]"), "transform")
    == "translate({eye[0]}.0 {eye[1]}.0)"
}

test "a traveler who shrugs at the snail leaves its curl in view, on either sheet" {
  tab = open_tab("/?village=8")
  (width, height) = each((1280, 800), (390, 664))
  tab.resize(width, height)
  direct(tab, [5, 4])
  expect headline(tab) == "A fine snail, but not the cat." and tab.count(css(".puzzled")) == 1
  expect shows(tab, "snail", "curl")
}
