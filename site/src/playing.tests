// What the page tests share.
import test_tabs { BoundingBox, BrowserTab, becomes_true, css, wait }

// Presses these cards of the hand, counting from 0.
pub fn mime(tab: BrowserTab, cards: [Int]) {
  for card in cards { tab.click(css(".hand button:nth-child({card + 1})")) }
}

// Presses a key for each gesture, as in "aol" for arch, ring, line.
pub fn spell(tab: BrowserTab, keys: Str) {
  for key in keys.chars { tab.press("{key}") }
}

// Sends the row that these keys add to.
pub fn send(tab: BrowserTab, keys: Str) {
  spell(tab, keys)
  direct(tab, [])
}

// An attribute of each of several siblings, or of something inside each.
pub fn attributes(tab: BrowserTab, siblings: Str, name: Str, inside: Str = "") -> List<Text> {
  List.filled_by(
    tab.count(css(siblings)),
    i => tab.attribute(css("{siblings}:nth-child({i + 1}) {inside}".trim()), name) else "",
  )
}

pub fn row(tab: BrowserTab) -> List<Text> {
  attributes(tab, ".slots li", "data-stroke", inside: ".stroke")
}

// The cards of the hand that read as crossed out, counting from 0.
pub fn crossed_out(tab: BrowserTab) -> List<Int> {
  labels = attributes(tab, ".hand button", "aria-label")
  List.filled_by(labels.size, card => card).filter(card => labels[card].ends_with("crossed out"))
}

// Mimes the cards, sends the traveler off, and waits until they stop and the buttons are ready.
pub fn direct(tab: BrowserTab, cards: [Int]) {
  tab.set_frame_rate(10)
  mime(tab, cards)
  tab.click("Send them off")
  wait(1500ms)
  tab.click("Hurry them along")
  expect becomes_true(30s, () => not tab.is_visible("Hurry them along"))
  expect becomes_true(1s, () => tab.is_enabled(css(".primary")))
}

pub fn headline(tab: BrowserTab) -> Text { tab.texts(css(".headline")).join("") }

pub fn detail(tab: BrowserTab) -> Text { tab.texts(css(".detail")).join("") }

// The thing that each traveler is drawn nearest to.
pub fn places(tab: BrowserTab) -> List<Text> {
  things = tab.bounding_boxes(css(".landmark"))
  tab.bounding_boxes(css(".traveler")).filter_map(figure => {
    gaps = things.map(it => gap_between(it, figure))
    nearest = try gaps.find(try gaps.min())
    tab.attribute(css(":nth-child({nearest + 1} of .landmark)"), "data-thing")
  })
}

fn gap_between(a: BoundingBox, b: BoundingBox) -> Int {
  (a.x - b.x + (a.width - b.width) / 2.0).hypot(a.y - b.y + (a.height - b.height) / 2.0)
    .to_int_clamped()
}

// How far the traveler's feet are from a point on the sheet.
pub fn distance_to(tab: BrowserTab, x: F64, y: F64) -> F64 {
  transform = tab.attribute(css(".traveler"), "transform") else panic("there's no traveler")
  numbers = transform
    .replace("translate(", "")
    .replace(")", "")
    .split(' ')
    .list()
    .filter_map(word => word.to_float())
  (numbers[0] - x).hypot(numbers[1] - y)
}
