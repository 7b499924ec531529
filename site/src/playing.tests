// What the page tests share.
import test_tabs { BoundingBox, BrowserTab, becomes_true, css, wait }

// Adds these cards of the hand to the row, counting from 0.
pub fn press_cards(tab: BrowserTab, cards: [Int]) {
  for card in cards { tab.click(css(".hand button:nth-child({card + 1})")) }
}

// Presses each of these keys, as in "aol" for arch, ring, line.
pub fn press_keys(tab: BrowserTab, keys: Str) {
  for key in keys.chars { tab.press("{key}") }
}

// Sends the row that's laid out, and doesn't wait. Every frame has to run, so there are few.
pub fn start_walk(tab: BrowserTab, frame_rate: Int = 10) {
  tab.set_frame_rate(frame_rate)
  tab.click("Send them off")
}

// Sends the row that's laid out, and waits until they stop and the buttons are ready.
pub fn walk_row(tab: BrowserTab) {
  start_walk(tab)
  wait(1500ms)
  tab.click("Hurry them along")
  expect becomes_true(30s, () => not tab.is_visible("Hurry them along"))
  expect becomes_true(1s, () => tab.is_enabled(css(".primary")))
}

// These two add to the row, and then walk it.
pub fn walk_cards(tab: BrowserTab, cards: [Int]) {
  press_cards(tab, cards)
  walk_row(tab)
}

pub fn walk_keys(tab: BrowserTab, keys: Str) {
  press_keys(tab, keys)
  walk_row(tab)
}

// Sends every tab's row in the same instant, and waits until they have all stopped.
pub fn walk_rows_at_once(tabs: [BrowserTab]) {
  for tab in tabs { start_walk(tab, frame_rate: 4) }
  wait(40s)
}

// An attribute of each of several siblings, or of something inside each.
pub fn attributes(tab: BrowserTab, siblings: Str, name: Str, inside: Str = "") -> List<Text> {
  List.filled_by(
    tab.count(css(siblings)),
    i => tab.attribute(css("{siblings}:nth-child({i + 1}) {inside}".trim()), name) else "",
  )
}

pub fn row(tab: BrowserTab) -> List<Text> {
  attributes(tab, ".slots li", "data-stroke", inside: ".stroke")
}

// The cards of the hand that read as crossed out, counting from 0.
pub fn crossed_out(tab: BrowserTab) -> List<Int> {
  labels = attributes(tab, ".hand button", "aria-label")
  List.filled_by(labels.size, card => card).filter(card => labels[card].ends_with("crossed out"))
}

pub fn headline(tab: BrowserTab) -> Text { tab.texts(css(".headline")).join("") }

pub fn detail(tab: BrowserTab) -> Text { tab.texts(css(".detail")).join("") }

// Checks that the diagram on show is drawn from the middle of this thing.
pub fn expect_diagram_from(tab: BrowserTab, thing: Str) {
  eye = ["cx", "cy"].filter_map(name => tab.attribute(css(".reach"), name))
  expect tab.attribute(css("[data-thing={thing}]"), "transform")
    == "translate({eye[0]}.0 {eye[1]}.0)"
}

// The thing that each traveler is drawn nearest to.
pub fn places(tab: BrowserTab) -> List<Text> {
  things = tab.bounding_boxes(css(".landmark"))
  tab.bounding_boxes(css(".traveler")).filter_map(figure => {
    gaps = things.map(it => gap_between(it, figure))
    nearest = try gaps.find(try gaps.min())
    tab.attribute(css(":nth-child({nearest + 1} of .landmark)"), "data-thing")
  })
}

fn gap_between(a: BoundingBox, b: BoundingBox) -> Int {
  (a.x - b.x + (a.width - b.width) / 2.0).hypot(a.y - b.y + (a.height - b.height) / 2.0)
    .to_int_clamped()
}

// How far the traveler's feet are from a point on the sheet.
pub fn distance_to(tab: BrowserTab, x: F64, y: F64) -> F64 {
  transform = tab.attribute(css(".traveler"), "transform") else panic("there's no traveler")
  numbers = transform
    .replace("translate(", "")
    .replace(")", "")
    .split(' ')
    .list()
    .filter_map(word => word.to_float())
  (numbers[0] - x).hypot(numbers[1] - y)
}

// Whether the page says that something isn't being saved.
pub fn warns(tab: BrowserTab) -> Bool {
  detail(tab).contains("isn't saving your work") or detail(tab).contains("Your work isn't saved")
}
