import test_tabs { css, open_tab, wait }
import ./playing {
  crossed_out, headline, press_cards, press_keys, row, start_walk, walk_cards, walk_row,
  walk_rows_at_once,
}
import ./rules/puzzle { Card }

with test_tabs

// Village 30's hand is arch, arch, line, line, ring, peak.
const way_across_30 = [4, 2, 5, 0, 1]

test "a row, its tries and its hints are all there after leaving and reloading" {
  tab = open_tab("/?village=30")
  walk_cards(tab, [0])
  expect headline(tab) == "A fine cat, but not the mushroom."
  tab.click("Hint")
  expect row(tab) == ["ring"]
  tab.click("Next village")
  expect row(tab) == [] and not tab.is_visible("Hint")
  tab.reload()
  tab.click("Previous village")
  expect row(tab) == ["ring"] and tab.is_visible("Hint") and tab.count(css(".old-walk")) == 1
  tab.click("Take back the ring")
  tab.click("Hint")
  expect row(tab) == ["ring", "line"]
}

test "a walk that's cut short is no try and no painting, and its row can be sent again" {
  set_time_limit(120s)
  tab = open_tab("/?village=30")
  start = tab.attribute(css(".traveler"), "transform")
  press_cards(tab, way_across_30)
  start_walk(tab)
  wait(5s)
  expect tab.attribute(css(".traveler"), "transform") != start
  tab.reload()
  expect row(tab) == ["ring", "line", "peak", "arch", "arch"]
  expect tab.attribute(css(".traveler"), "transform") == start
  expect not tab.is_visible("Hint") and tab.stored(:local, "album") is none

  walk_row(tab)
  expect headline(tab) == "The mushroom, just like the sketch!"
  expect tab.stored(:local, "album") == `{"entries":[{"village":30,"walks":[[4,2,5,0,1]]}]}`

  // An unfinished repainting is dropped.
  tab.click("Paint it again")
  press_cards(tab, [5])
  expect row(tab) == ["peak"]
  tab.reload()
  expect headline(tab) == "The mushroom, just like the sketch!" and tab.count(css(".road")) == 5
  expect tab.stored_keys(:local) == ["album"]
}

test "work with a card used twice gives just its own puzzle a fresh sheet" {
  set_time_limit(120s)
  tab = open_tab("/?village=30")
  walk_cards(tab, way_across_30)
  for (village, card) in [(7, 3), (8, 5)] {
    tab.visit("/?village={village}")
    press_cards(tab, [card])
  }

  kept = tab.stored(:local, "work/7") else ""
  expect kept.contains(`"row":[3]`)
  tab.store(:local, "work/7", kept.replace(`"row":[3]`, `"row":[3,3]`))
  tab.reload()
  expect row(tab) == ["curl"]
  tab.click("Previous village")
  expect row(tab) == [] and headline(tab) == "The traveler wants the bridge."
  tab.visit("/?village=30")
  expect headline(tab) == "The mushroom, just like the sketch!"
}

const saved_work = `{"row":[2],"tries":[[0]],"hinted_way":[0,1],"hint_size":1}`

// Each part is in turn of the wrong kind or out of range. Then cards are crossed out that can't be,
// and then there's a try that arrives.
fn spoiled_works() -> List<Text> {
  odd = ["null", `"x"`, "-1", "99999999999999999999", "[9]", "[[]]"]
  ["[2]", "[[0]]", "[0,1]", "1"].flat_map(
    part => odd.map(it => saved_work.replace(":{part}", ":{it}"))
  )
    + ["[0]", "[2]", "[3,3]", "[9]", `"x"`].map(
      it => saved_work.replace("}", ",\"crossed_out\":{it}}")
    )
    + [saved_work.replace("[[0]]", "[[0,1]]"), saved_work.first_bytes(30), "", `{}`]
}

test "work that can't be read or isn't allowed gives a fresh sheet, which is kept in its turn" {
  set_time_limit(240s)
  tab = open_tab("/?village=1")
  tab.store(:local, "work/1", saved_work)
  tab.reload()
  expect row(tab) == ["ripple"] and tab.is_visible("Hint")
  expect crossed_out(tab) == [] and tab.is_visible("One fewer")
  for text in spoiled_works() {
    tab.store(:local, "work/1", text)
    tab.reload()
    expect row(tab) == [] and tab.count(css(".old-walk")) == 0 and not tab.is_visible("Hint")
  }

  press_cards(tab, [3])
  tab.reload()
  expect row(tab) == ["line"] and tab.stored_keys(:local) == ["work/1"]
}

test "a puzzle whose entry in the album doesn't arrive has no painting, so its work is kept" {
  tab = open_tab("/?village=1")
  tab.store(:local, "album", `{"entries":[{"village":1,"walks":[[2]]}]}`)
  press_cards(tab, [3])
  tab.reload()
  expect row(tab) == ["line"]
}

test "walks that end at once in three tabs each keep their own puzzle's work or painting" {
  set_time_limit(120s)
  games: List<(Int, List<Card>)> = [(1, [0, 1]), (2, [0]), (3, [0])]
  tabs = games.map(((village, _)) => open_tab("/?village={village}"))
  for i, tab in tabs { press_cards(tab, games[i].1) }
  walk_rows_at_once(tabs)
  for tab in tabs { tab.reload() }
  expect tabs.map(tab => tab.count(css(".road"))) == [2, 0, 0]
  expect tabs.map(tab => (row(tab).size, tab.is_visible("Hint")))
    == [(2, false), (1, true), (1, true)]
}

test "each of a village's two puzzles has its own work, which damage to the other's can't reach" {
  tab = open_tab("/?village=30")
  press_keys(tab, "o")
  tab.visit("/?village=30&travelers=2")
  expect row(tab) == []
  press_keys(tab, "pa")
  tab.reload()
  expect row(tab) == ["peak", "arch"]
    and tab.stored_keys(:local).sorted() == ["work-two/30", "work/30"]

  // The work for one follows a way that doesn't bring both.
  tab.store(:local, "work-two/30", tab.stored(:local, "work/30"))
  tab.reload()
  expect row(tab) == []
  tab.visit("/?village=30")
  expect row(tab) == ["ring"]
}
