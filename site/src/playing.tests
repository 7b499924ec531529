// What the page tests share.
import test_tabs { BrowserTab, css }

// Presses these cards of the hand, counting from 0.
pub fn mime(tab: BrowserTab, cards: [Int]) {
  for card in cards { tab.click(css(".hand button:nth-child({card + 1})")) }
}

// An attribute of each of several siblings, or of something inside each.
pub fn attributes(tab: BrowserTab, siblings: Str, name: Str, inside: Str = "") -> List<Text> {
  List.filled_by(
    tab.count(css(siblings)),
    i => tab.attribute(css("{siblings}:nth-child({i + 1}) {inside}".trim()), name) else "",
  )
}

pub fn row(tab: BrowserTab) -> List<Text> {
  attributes(tab, ".slots li", "data-stroke", inside: ".stroke")
}
