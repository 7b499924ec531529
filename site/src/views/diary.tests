import test_tabs { css, open_tab, wait }
import ../playing { direct, mime }

with test_tabs

test "the diary explains each turn, and stays while the row is changed" {
  tab = open_tab("/")
  direct(tab, [3, 0])
  tab.click("Take back the arch")
  expect tab.texts(css(".what"))
    == ["They stand up straighter beside the pine.", "They regard a stretching cat, politely."]
  expect tab.texts(css(".why")) == [
    "It was the only tall line in sight.",
    "It was the only arch in sight. Trees hid the bridge.",
  ]
}

test "the diary doesn't give away a turn before it's taken" {
  tab = open_tab("/")
  mime(tab, [0, 2])
  tab.set_frame_rate(10)
  tab.click("Send them off")
  wait(2s)
  expect tab.texts(css(".why")) == []
  wait(3s)
  expect tab.texts(css(".why")) == ["The cat was 19 paces away, and the bridge 38."]
}
