import test_tabs { css, open_tab, wait }
import ./playing {
  attributes, distance_to, headline, press_cards, row, start_walk, walk_cards, walk_row,
}

with test_tabs

test "one arch leads to the cat, and a second leads on to the bridge" {
  tab = open_tab("/")
  walk_cards(tab, [0])
  expect headline(tab) == "A fine cat, but not the bridge."
  expect distance_to(tab, 390, 738) < 90.0

  press_cards(tab, [1])
  expect distance_to(tab, 130, 628) == 0.0
  walk_row(tab)
  expect headline(tab) == "The bridge, just like the sketch!"
  expect distance_to(tab, 700, 613) < 90.0
}

test "each gesture hangs in the air until it has been followed" {
  tab = open_tab("/")
  press_cards(tab, [2, 3])
  expect attributes(tab, ".air > g", "data-stroke", inside: ".stroke") == ["ripple", "line"]
  start_walk(tab)
  wait(5s)
  expect attributes(tab, ".air > g", "data-stroke", inside: ".stroke") == ["line"]
}

test "nobody sets off without directions, and starting over clears them" {
  tab = open_tab("/")
  expect tab.is_disabled("Send them off")
  walk_cards(tab, [2, 3])
  tab.click("Start over")
  expect row(tab) == [] and distance_to(tab, 130, 628) == 0.0
}

test "the row can't be changed during a walk, and a double click doesn't hurry it" {
  tab = open_tab("/")
  press_cards(tab, [2])
  tab.set_frame_rate(10)
  tab.double_click("Send them off")
  wait(3s)
  expect tab.is_visible("Hurry them along")
  expect tab.is_disabled("Mime the tall line") and tab.is_disabled("Take back the ripple")
}

test "leaving in the middle of a walk ends it" {
  tab = open_tab("/")
  press_cards(tab, [0, 1])
  start_walk(tab)
  wait(7s)
  tab.click("Next village")
  wait(20s)
  expect headline(tab) == "The traveler wants the parasol." and tab.count(css(".what")) == 0
  expect tab.stored(:local, "album") is none
}
