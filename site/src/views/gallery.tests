import json
import test_tabs { BrowserTab, css, open_tab }
import ../playing { headline, walk_cards, walk_keys }
import ../rules/seeding { puzzle_for }

with test_tabs

test "the album starts empty, and gains a painting when a traveler arrives" {
  tab = open_tab("/")
  tab.click("Album")
  expect tab.has_text(css("dialog"), "nothing here yet")
  tab.click("Close")
  walk_cards(tab, [0, 1])
  tab.click("Paint it again")
  tab.click("Album")
  tab.click("1. To the bridge")
  expect headline(tab) == "The bridge, just like the sketch!" and tab.count(css("dialog")) == 0
}

fn store_seven_paintings(tab: BrowserTab) {
  entries = [7, 1, 2, 3, 4, 5, 6].map(
    village => "\{\"village\":{village},\"walks\":[{json.encode(puzzle_for(village).solution)}]}"
  )
  tab.store(:local, "album", "\{\"entries\":[{entries.join(",")}]}")
}

const first_page: List<Text> = [
  "1. To the bridge", "2. To the parasol", "3. To the bridge", "4. To the mushroom",
  "5. To the boat", "6. To the banner",
]

test "a long album has pages, in the order of the villages" {
  set_time_limit(120s)
  tab = open_tab("/")
  store_seven_paintings(tab)
  tab.click("Album")
  expect tab.texts(css(".picture > span")) == first_page
  tab.click("Later")
  expect tab.is_visible("Page 2 of 2") and tab.is_disabled("Later")
  tab.click("7. To the bridge")
  expect tab.is_visible("Village 7") and tab.count(css(".road")) == 4
}

test "the album opens on the page that has this puzzle's painting, or else on its last" {
  set_time_limit(120s)
  village = each(2, 7, 8)
  tab = open_tab("/?village={village}")
  store_seven_paintings(tab)
  tab.reload()
  tab.click("Album")
  if village != 2 {
    expect tab.is_visible("Page 2 of 2")
    expect tab.texts(css(".picture > span")) == ["7. To the bridge"]
    tab.click("Earlier")
  }

  expect tab.is_visible("Page 1 of 2") and tab.is_disabled("Earlier")
  expect tab.texts(css(".picture > span")) == first_page
}

test "an old album gains paintings for two, each after its village's painting for one" {
  set_time_limit(240s)
  old_album = `{"entries":[{"village":30,"walks":[[0],[4,2,5,0,1]]},{"village":1,"walks":[[0,1]]},`
    + `{"village":2,"walks":[`
    + json.encode(puzzle_for(2).solution)
    + "]}]}"
  tab = open_tab("/?village=30&travelers=2")
  tab.store(:local, "album", old_album)
  walk_keys(tab, "pallo")
  tab.visit("/?village=3&travelers=2")
  walk_keys(tab, "aal")
  expect tab.stored(:local, "album") == old_album
  tab.click("Album")
  expect tab.texts(css(".picture > span")) == [
    "1. To the bridge",
    "2. To the parasol",
    "3 for two. To the banner and the parasol",
    "30. To the mushroom",
    "30 for two. To the pumpkin and the moon gate",
  ]
  expect tab.count(css(".picture .traveler")) == 7

  tab.click("30. To the mushroom")
  expect tab.address() == "/?village=30" and headline(tab) == "The mushroom, just like the sketch!"
  tab.click("Album")
  tab.click("30 for two. To the pumpkin and the moon gate")
  expect tab.address() == "/?village=30&travelers=2" and tab.count(css(".road")) == 10

  tab.visit("/")
  expect tab.address() == "/?village=3" and headline(tab) == "The traveler wants the bridge."
  tab.visit("/?travelers=2")
  expect tab.address() == "/?village=1&travelers=2"
  tab.visit("/?village=30&travelers=3")
  expect headline(tab) == "The mushroom, just like the sketch!" and tab.count(css(".old-walk")) == 2
}
