import test_tabs { css, open_tab }
import ../playing { attributes, places, walk_keys }

with test_tabs

test "each of two has a sketch, and a row that brings only one paints nothing" {
  set_time_limit(120s)
  tab = open_tab("/?village=3&travelers=2")
  expect playing.headline(tab) == "The traveler wants the banner, and the friend the parasol."
  expect attributes(tab, ".errand", "aria-label", inside: ".sketch")
    == ["The traveler's sketch of the banner", "The friend's sketch of the parasol"]
  expect attributes(tab, ".errand", "data-role", inside: ".likeness") == ["traveler", "friend"]
  expect tab.has_text(css(".detail"), "The friend begins at the mushroom.")
  expect places(tab)[1] == "mushroom" and tab.is_visible("0 of 3")

  walk_keys(tab, "a")
  expect playing.headline(tab)
    == "Only the friend is right, at the parasol. The traveler is at the boat."
  expect tab.count(css(".inscription")) == 0 and tab.stored_keys(:local) == ["work-two/3"]

  walk_keys(tab, "al")
  expect playing.headline(tab) == "The banner and the parasol, just like the sketches!"
  expect tab.texts(css(".inscription text"))[1..3] == [
    "the traveler by way of the boat and parasol",
    "the friend by way of the parasol and bridge",
  ]
}

const wrong_turns: List<(Int, Text, Text)> = [
  // Each is at the other's goal.
  (12, "ao", "Neither is right. The traveler is at the lantern, and the friend at the gong."),
  (30, "a", "Neither is right. Both are at the cat."),

  // This row wins the puzzle for one.
  (30, "olpaa", "Neither is right. Both are at the mushroom."),
  (1, "l", "Only the traveler is right, at the pine. The friend is at the bridge."),

  // Both shrug where they began.
  (8, "p", "Neither is right. The traveler is at the start, and the friend at the mountain."),
]

test "after a wrong turn, the headline says where each ended and whether either was right" {
  set_time_limit(120s)
  (village, keys, expected) = each(wrong_turns)
  tab = open_tab("/?village={village}&travelers=2")
  walk_keys(tab, keys)
  expect playing.headline(tab) == expected
  tab.click("Album")
  expect tab.has_text(css("dialog"), "nothing here yet")
}
