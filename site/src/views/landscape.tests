import test_tabs { BoundingBox, BrowserTab, css, open_tab }
import ../rules/seeding { puzzle_for }
import ../rules/sight { Point }

with test_tabs

test "the first village's landmarks are drawn where the rules have them" {
  tab = open_tab("/")
  expect tab.count(css(".landmark")) == 6 and tab.count(css(".grove")) == 2
  expect tab.attribute(css("[data-thing=cat]"), "transform") == "translate(390.0 690.0)"
  expect tab.attribute(css("[data-thing=cat]"), "aria-label") == "cat: arch and curl"
}

test "the sketch is the goal's own drawing, and a grove is drawn where it blocks the view" {
  tab = open_tab("/")
  sketched = tab.attribute(css(".sketch > path:first-child"), "d")
  expect sketched is not none
    and sketched == tab.attribute(css("[data-thing=bridge] > path:first-child"), "d")
  expect tab.count(css(".grove[transform='translate(620.0 405.0)']")) == 1
}

// Where something is on the screen, in the rules' units and measured from a place in the village.
fn box_from(tab: BrowserTab, box: BoundingBox, place: Point) -> BoundingBox {
  paper = tab.bounding_box(css("#painting > rect"))
  is_tall = paper.height > paper.width
  scale = paper.width / (if is_tall { 700.0 } else { 1000.0 })
  (x, y) = if is_tall { (place.y, place.x) } else { (place.x, place.y) }
  BoundingBox {
    x: (box.x - paper.x) / scale - F64(x),
    y: (box.y - paper.y) / scale - F64(y + 130),
    width: box.width / scale,
    height: box.height / scale,
  }
}

test "on the screen, each grove covers the circle that blocks the view" {
  set_time_limit(120s)
  number = each(1, 12, 999)
  groves = puzzle_for(number).village.groves
  tab = open_tab("/?village={number}")
  tab.resize(each(1280, 390), 800)
  boxes = tab.bounding_boxes(css(".grove"))
  expect boxes.size == groves.size
  for i, grove in groves {
    // No choice changes if a grove's edge is out by 12.
    box = box_from(tab, boxes[i], grove.center)
    for reach in [-box.x, -box.y, box.x + box.width, box.y + box.height] {
      expect (reach - F64(grove.radius)).abs() <= 12.0
    }

    // These are the outlines that art/scenery.tests judges in every village.
    for at, layer in scenery.grove(F64(grove.radius), grove.center.x) {
      path = css(":nth-child({i + 1} of .grove) > path:nth-child({at + 1})")
      expect tab.attribute(path, "d") == layer.outline
    }
  }
}

// The other tests seed their villages as native code, so this also checks the browser's seeding.
test "on the screen, each landmark is where the rules have it, with its strokes at their size" {
  set_time_limit(120s)
  number = each(1, 25, 333, 750, 999)
  puzzle = puzzle_for(number)
  tab = open_tab("/?village={number}")
  tab.resize(each(1280, 390), 800)
  expect tab.count(css(".landmark")) == puzzle.village.landmarks.size
  for landmark in puzzle.village.landmarks {
    drawing = "[data-thing={landmark.thing.name}]"
    whole = box_from(tab, tab.bounding_box(css(drawing)), landmark.at)
    expect (whole.x + whole.width / 2.0).hypot(whole.y + whole.height / 2.0) <= 20.0
    for mark in marks(landmark.thing) {
      shown = tab.bounding_box(css("{drawing} [data-stroke={mark.stroke.name}]"))
      box = box_from(tab, shown, landmark.at)
      expect box.x < F64(mark.x) < box.x + box.width and box.y < F64(mark.y) < box.y + box.height

      // At full size, the ring is about 70 across, and the longest strokes about 90.
      expect 0.65 <= max(box.width, box.height) / F64(mark.percent) <= 0.95
    }
  }
}
