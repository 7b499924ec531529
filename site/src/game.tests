import test_tabs { BrowserTab, css, open_tab, wait }
import ./playing { attributes, direct, distance_to, headline, mime, row }

with test_tabs

test "one arch leads to the cat, and a second leads on to the bridge" {
  tab = open_tab("/")
  direct(tab, [0])
  expect headline(tab) == "A fine cat, but not the bridge."
  expect distance_to(tab, 390, 738) < 90.0

  mime(tab, [1])
  expect distance_to(tab, 130, 628) == 0.0
  direct(tab, [])
  expect headline(tab) == "The bridge, just like the sketch!"
  expect distance_to(tab, 700, 613) < 90.0
}

test "each gesture hangs in the air until it has been followed" {
  tab = open_tab("/")
  mime(tab, [2, 3])
  expect attributes(tab, ".air > g", "data-stroke", inside: ".stroke") == ["ripple", "line"]
  tab.set_frame_rate(10)
  tab.click("Send them off")
  wait(5s)
  expect attributes(tab, ".air > g", "data-stroke", inside: ".stroke") == ["line"]
}

test "nobody sets off without directions, and starting over clears them" {
  tab = open_tab("/")
  expect tab.is_disabled("Send them off")
  direct(tab, [2, 3])
  tab.click("Start over")
  expect row(tab) == [] and distance_to(tab, 130, 628) == 0.0
}

test "the row can't be changed during a walk, and a double click doesn't hurry it" {
  tab = open_tab("/")
  mime(tab, [2])
  tab.set_frame_rate(10)
  tab.double_click("Send them off")
  wait(3s)
  expect tab.is_visible("Hurry them along")
  expect tab.is_disabled("Mime the tall line") and tab.is_disabled("Take back the ripple")
}

test "after a wrong turn, each hint gives one more gesture of a way across" {
  tab = open_tab("/?village=3")
  expect not tab.is_visible("Hint")
  direct(tab, [0])
  tab.click("Hint")
  expect row(tab) == ["line"]
  tab.click("Hint")
  expect row(tab) == ["line", "arch"]
  tab.double_click("Hint")
  expect row(tab) == ["line", "arch", "arch"]
  direct(tab, [])
  expect headline(tab) == "The bridge, just like the sketch!" and not tab.is_visible("Hint")
}

test "a hint doesn't take away a good beginning" {
  tab = open_tab("/?village=12")
  direct(tab, [4, 3, 5])
  tab.click("Hint")
  expect row(tab) == ["line", "line", "arch"]
}

const shows_beginning = "A passing neighbor shows you how to begin. The rest is up to you."
const shows_whole_way = "A passing neighbor shows you the whole way."

fn hinted_row(tab: BrowserTab) -> List<Text> {
  tab.click("Hint")
  row(tab)
}

test "a hint finishes a row that's one gesture short of the other way across" {
  set_time_limit(120s)
  tab = open_tab("/?village=16")
  direct(tab, [5, 3, 0, 2])
  expect headline(tab) == "A fine gong, but not the parasol."
  expect hinted_row(tab) == ["curl", "peak", "line", "ring", "line"]
  expect tab.is_visible(shows_whole_way)
  direct(tab, [])
  expect headline(tab) == "The parasol, just like the sketch!"
}

test "hints go on along the way that the player began" {
  tab = open_tab("/?village=3")
  direct(tab, [3])
  expect hinted_row(tab) == ["ring", "arch"] and tab.is_visible(shows_beginning)
  expect hinted_row(tab) == ["ring", "arch", "arch"] and tab.is_visible(shows_whole_way)
}

test "a hint replaces a row that no way begins with" {
  tab = open_tab("/?village=3")
  direct(tab, [0])
  expect hinted_row(tab) == ["line"] and tab.is_visible(shows_beginning)
}

test "a hint drops only the part of the row that went wrong" {
  tab = open_tab("/?village=18")
  direct(tab, [0, 3, 5])
  expect hinted_row(tab) == ["arch", "ring", "line"]
}

test "on a tie, the first hint follows the village's own solution" {
  tab = open_tab("/?village=18")
  direct(tab, [0, 5])
  expect hinted_row(tab) == ["arch", "line"]
}

test "on a tie, a later hint follows the last one's way, and goes further" {
  tab = open_tab("/?village=17")
  direct(tab, [0, 5])
  expect hinted_row(tab) == ["ripple", "curl", "peak"]
  for stroke in ["ripple", "curl", "peak"] { tab.click("Take back the {stroke}") }
  expect row(tab) == [] and not tab.is_visible(shows_beginning)
  expect hinted_row(tab) == ["ripple", "curl", "peak", "ripple"]
}

test "a hint leaves a whole way as it is" {
  tab = open_tab("/?village=3")
  direct(tab, [0])
  tab.click("Start over")
  mime(tab, [3, 0, 1])
  expect hinted_row(tab) == ["ring", "arch", "arch"] and tab.is_visible(shows_whole_way)
}

test "a hint is the same hint with either of two like cards" {
  tab = open_tab("/?village=3")
  direct(tab, [2])
  expect hinted_row(tab) == ["line", "arch"]
  tab.click("Take back the arch")
  expect not tab.is_visible(shows_beginning)
  mime(tab, [1])
  expect tab.is_visible(shows_beginning)
  expect hinted_row(tab) == ["line", "arch", "arch"] and tab.is_visible(shows_whole_way)
}

test "a fresh sheet forgets the hints" {
  tab = open_tab("/?village=3")
  direct(tab, [3, 0])
  expect hinted_row(tab) == ["ring", "arch", "arch"]
  direct(tab, [])
  tab.click("Paint it again")
  direct(tab, [0])
  expect hinted_row(tab) == ["line"]
}
