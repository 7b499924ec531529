import test_tabs { css, open_tab, wait }
import ../playing { attributes, press_cards, start_walk, walk_cards, walk_keys }

with test_tabs

test "the diary explains each turn, and stays while the row is changed" {
  tab = open_tab("/")
  walk_cards(tab, [3, 0])
  tab.click("Take back the arch")
  expect tab.texts(css(".what"))
    == ["They stand up straighter beside the pine.", "They regard a stretching cat, politely."]
  expect tab.texts(css(".why")) == [
    "It was the only tall line in sight.",
    "It was the only arch in sight. Trees hid the bridge.",
  ]
}

test "the diary doesn't give away a turn before it's taken" {
  tab = open_tab("/")
  press_cards(tab, [0, 2])
  start_walk(tab)
  wait(2s)
  expect tab.texts(css(".why")) == []
  wait(3s)
  expect tab.texts(css(".why")) == ["The cat was 19 paces away, and the bridge 38."]
}

test "the story has a line for each of two travelers for each gesture" {
  set_time_limit(120s)
  tab = open_tab("/?village=103&travelers=2")
  walk_keys(tab, "orll")
  expect tab.texts(css(".what")) == [
    "Traveler: They warm their hands at the lantern.",
    "Friend: They grow dizzy at the waterwheel.",
    "Traveler: They greet a snake, from a distance.",
    "Friend: They listen to the stream.",
    "Traveler: They try the heron's way of standing.",
    "Friend: They look all round, and shrug.",
    "Traveler: They show the sketch to a scarecrow.",
    "Friend: They look all round, and shrug.",
  ]
  expect attributes(tab, ".diary li", "data-role", inside: ".likeness")[..2]
    == ["traveler", "friend"]
}

test "when both make the same choice, just the line that's pressed is studied" {
  tab = open_tab("/?village=30&travelers=2")
  walk_keys(tab, "aa")
  tab.click(css(".diary li:nth-child(4) button"))
  expect tab.count(css(".studied")) == 1 and tab.count(css(".survey")) == 1
  expect tab.attribute(css(".studied .likeness"), "data-role") == "friend"
}
