import test_tabs { css, open_tab }
import ./playing {
  headline, press_cards, press_keys, row, walk_cards, walk_keys, walk_rows_at_once,
}

with test_tabs

test "a finished painting is still there later, and a new visit starts at the next village" {
  set_time_limit(120s)
  tab = open_tab("/")
  walk_cards(tab, [0])
  walk_cards(tab, [1])
  tab.click("On to the next village")
  expect tab.is_visible("Village 2") and row(tab) == [] and tab.count(css(".old-walk")) == 0

  tab.back()
  tab.reload()
  expect headline(tab) == "The bridge, just like the sketch!"
  expect tab.count(css(".old-walk")) == 2 and tab.count(css(".what")) == 2
  expect open_tab("/").is_visible("Village 2")
}

test "a village can be painted again, and keeps its old painting until the new one is done" {
  set_time_limit(120s)
  tab = open_tab("/")
  walk_cards(tab, [0, 1])
  tab.click("Paint it again")
  expect row(tab) == [] and tab.count(css(".road")) == 0
  walk_cards(tab, [2])
  tab.reload()
  expect tab.count(css(".road")) == 2

  tab.click("Paint it again")
  walk_cards(tab, [1, 0])
  expect tab.stored(:local, "album") == `{"entries":[{"village":1,"walks":[[1,0]]}]}`
}

test "paintings that are finished in several tabs at once are all kept" {
  set_time_limit(120s)
  games: List<(Int, List<Card>)> = [(1, [0, 1]), (3, [3, 0, 1]), (1, [1, 0])]
  tabs = games.map(((village, _)) => open_tab("/?village={village}"))
  for i, tab in tabs { press_cards(tab, games[i].1) }
  walk_rows_at_once(tabs)
  expect open_tab("/?village=1").count(css(".road")) == 2
  expect open_tab("/?village=3").count(css(".road")) == 3
  tabs[0].click("Album")
  expect tabs[0].texts(css(".picture > span")) == ["1. To the bridge", "3. To the bridge"]
}

test "a village's two paintings are both kept when two tabs finish them at once" {
  set_time_limit(120s)
  tabs = [open_tab("/?village=3"), open_tab("/?village=3&travelers=2")]
  for i, keys in ["laa", "aal"] { press_keys(tabs[i], keys) }
  walk_rows_at_once(tabs)
  for tab in tabs { tab.reload() }
  expect tabs.map(tab => tab.count(css(".road"))) == [3, 6]
}

test "a saved painting for two that brings only one of them is ignored" {
  tab = open_tab("/?village=1&travelers=2")
  for (walks, roads) in [("[[3]]", 0), ("[[2]]", 0), ("[[0,1]]", 0), ("[[2,3]]", 3)] {
    tab.store(:local, "album-two", `{"entries":[{"village":1,"walks":` + walks + "}]}")
    tab.reload()
    expect tab.count(css(".road")) == roads
  }
}

test "an old painting from far along the road still opens, and a new one leaves it as it was" {
  old_entry = `{"village":500,"walks":[[4,0,2,5,1],[4,5,2,3,1]]}`
  tab = open_tab("/")
  tab.store(:local, "album", `{"entries":[` + old_entry + "]}")
  walk_cards(tab, [0, 1])
  expect tab.stored(:local, "album")
    == `{"entries":[` + old_entry + `,{"village":1,"walks":[[0,1]]}]}`
  tab.visit("/?village=500")
  expect headline(tab) == "The waterwheel, just like the sketch!"
  expect tab.count(css(".old-walk")) == 2 and tab.count(css(".road")) == 5
}

test "a saved walk that breaks the rules, or doesn't arrive, is ignored" {
  tab = open_tab("/?village=1")
  for walks in ["[]", "[[],[0,1]]", "[[0,0]]", "[[9],[0,1]]", "[[2]]", "7"] {
    tab.store(:local, "album", `{"entries":[{"village":1,"walks":` + walks + "}]}")
    tab.reload()
    expect headline(tab) == "The traveler wants the bridge."
  }
}

test "a painting from a version with more villages doesn't cost the others" {
  tab = open_tab("/")
  tab.store(
    :local,
    "album",
    `{"entries":[{"village":3,"walks":[[3,0,1]]},{"village":1000,"walks":[[2]]}]}`,
  )
  walk_cards(tab, [0, 1])
  tab.visit("/?village=3")
  expect headline(tab) == "The bridge, just like the sketch!"
}

// Each part of an entry is in turn missing, of the wrong kind, or out of range.
fn unreadable_entries() -> List<Text> {
  odd = ["null", "true", `"x"`, "1.5", "-1", "99999999999999999999", `{}`, `[[[]]]`]
  odd.flat_map(it => [
    Text(it),
    `{"village":` + it + `,"walks":[[0]]}`,
    `{"village":2,"walks":` + it + "}",
  ]) + [`{"village":2}`, `{"walks":[[0]]}`]
}

test "an entry that can't be read hides no other, and is still there after a save" {
  set_time_limit(120s)
  good = `{"village":3,"walks":[[3,0,1]]}`
  tab = open_tab("/")
  tab.click("Album")
  for entry in unreadable_entries() {
    tab.store(:local, "album", `{"entries":[` + "{entry},{good}]}")
    expect tab.texts(css(".picture > span")) == ["3. To the bridge"]
  }

  tab.click("Close")
  before = `{"entries":[` + "{unreadable_entries().join(",")},{good}"
  tab.store(:local, "album", before + "]}")
  walk_cards(tab, [0, 1])
  expect tab.stored(:local, "album") == before + `,{"village":1,"walks":[[0,1]]}]}`
}

test "a village's two paintings are saved apart, and painting one again leaves the other" {
  set_time_limit(120s)
  tab = open_tab("/?village=3")
  walk_keys(tab, "laa")
  tab.visit("/?village=3&travelers=2")
  expect row(tab) == []
  walk_keys(tab, "aal")
  pair = `{"entries":[{"village":3,"walks":[[0,1,2]]}]}`
  expect tab.stored(:local, "album") == `{"entries":[{"village":3,"walks":[[2,0,1]]}]}`
  expect tab.stored(:local, "album-two") == pair

  tab.back()
  tab.click("Paint it again")
  walk_keys(tab, "oaa")
  expect tab.stored(:local, "album") == `{"entries":[{"village":3,"walks":[[3,0,1]]}]}`
  expect tab.stored(:local, "album-two") == pair
}
