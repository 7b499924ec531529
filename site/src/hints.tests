// Hints, as the page gives them. rules/plan.tests has their model.
import test_tabs { BrowserTab, open_tab }
import ./playing { headline, press_cards, row, walk_cards, walk_row }

with test_tabs

pub const shows_beginning = "A passing neighbor shows you how to begin. The rest is up to you."
pub const shows_whole_way = "A passing neighbor shows you the whole way."

pub fn hinted_row(tab: BrowserTab) -> List<Text> {
  tab.click("Hint")
  row(tab)
}

test "after a wrong turn, each hint gives one more gesture of a way across" {
  tab = open_tab("/?village=3")
  expect not tab.is_visible("Hint")
  walk_cards(tab, [0])
  tab.click("Hint")
  expect row(tab) == ["line"]
  tab.click("Hint")
  expect row(tab) == ["line", "arch"]
  tab.double_click("Hint")
  expect row(tab) == ["line", "arch", "arch"]
  walk_row(tab)
  expect headline(tab) == "The bridge, just like the sketch!" and not tab.is_visible("Hint")
}

test "a hint doesn't take away a good beginning" {
  tab = open_tab("/?village=12")
  walk_cards(tab, [4, 3, 5])
  tab.click("Hint")
  expect row(tab) == ["line", "line", "arch"]
}

test "a hint finishes a row that's one gesture short of the other way across" {
  set_time_limit(120s)
  tab = open_tab("/?village=16")
  walk_cards(tab, [5, 3, 0, 2])
  expect headline(tab) == "A fine gong, but not the parasol."
  expect hinted_row(tab) == ["curl", "peak", "line", "ring", "line"]
  expect tab.is_visible(shows_whole_way)
  walk_row(tab)
  expect headline(tab) == "The parasol, just like the sketch!"
}

test "hints go on along the way that the player began" {
  tab = open_tab("/?village=3")
  walk_cards(tab, [3])
  expect hinted_row(tab) == ["ring", "arch"] and tab.is_visible(shows_beginning)
  expect hinted_row(tab) == ["ring", "arch", "arch"] and tab.is_visible(shows_whole_way)
}

test "a hint replaces a row that no way begins with" {
  tab = open_tab("/?village=3")
  walk_cards(tab, [0])
  expect hinted_row(tab) == ["line"] and tab.is_visible(shows_beginning)
}

test "a hint drops only the part of the row that went wrong" {
  tab = open_tab("/?village=18")
  walk_cards(tab, [0, 3, 5])
  expect hinted_row(tab) == ["arch", "ring", "line"]
}

test "on a tie, the first hint follows the puzzle's own solution" {
  tab = open_tab("/?village=18")
  walk_cards(tab, [0, 5])
  expect hinted_row(tab) == ["arch", "line"]
}

test "on a tie, a later hint follows the last one's way, and goes further" {
  tab = open_tab("/?village=17")
  walk_cards(tab, [0, 5])
  expect hinted_row(tab) == ["ripple", "curl", "peak"]
  for stroke in ["ripple", "curl", "peak"] { tab.click("Take back the {stroke}") }
  expect row(tab) == [] and not tab.is_visible(shows_beginning)
  expect hinted_row(tab) == ["ripple", "curl", "peak", "ripple"]
}

test "a hint leaves a whole way as it is" {
  tab = open_tab("/?village=3")
  walk_cards(tab, [0])
  tab.click("Start over")
  press_cards(tab, [3, 0, 1])
  expect hinted_row(tab) == ["ring", "arch", "arch"] and tab.is_visible(shows_whole_way)
}

test "a hint is the same hint with either of two like cards" {
  tab = open_tab("/?village=3")
  walk_cards(tab, [2])
  expect hinted_row(tab) == ["line", "arch"]
  tab.click("Take back the arch")
  expect not tab.is_visible(shows_beginning)
  press_cards(tab, [1])
  expect tab.is_visible(shows_beginning)
  expect hinted_row(tab) == ["line", "arch", "arch"] and tab.is_visible(shows_whole_way)
}

test "a fresh sheet forgets the hints" {
  tab = open_tab("/?village=3")
  walk_cards(tab, [3, 0])
  expect hinted_row(tab) == ["ring", "arch", "arch"]
  walk_row(tab)
  tab.click("Paint it again")
  walk_cards(tab, [0])
  expect hinted_row(tab) == ["line"]
}
