// "One fewer", as the page offers it. rules/plan.tests has its model.
import test_tabs { BrowserTab, css, open_tab }
import ./hints { hinted_row, shows_beginning, shows_whole_way }
import ./playing { crossed_out, detail, headline, press_keys, row, walk_cards, walk_keys, walk_row }

with test_tabs

fn one_fewer(tab: BrowserTab) { tab.click("One fewer") }

// Village 12's hand is arch, ripple, ripple, line, line, ring.
test "after a wrong turn, One fewer crosses out a card that can't be used again" {
  set_time_limit(120s)
  tab = open_tab("/?village=12")
  start = tab.attribute(css(".traveler"), "transform")
  expect not tab.is_visible("One fewer")
  walk_keys(tab, "a")
  expect tab.attribute(css(".traveler"), "transform") != start
  one_fewer(tab)
  expect crossed_out(tab) == [5] and tab.is_disabled("The ring, crossed out")
  expect detail(tab) == "A passing neighbor crosses out the ring."
  expect tab.attribute(css(".traveler"), "transform") == start and tab.count(css(".old-walk")) == 1
  expect row(tab) == ["arch"] and not tab.is_visible("One fewer") and tab.is_visible("Hint")

  // The arch is in use, and has no cross.
  expect tab.count(css(".cross")) == 1 and tab.is_visible(css(".hand button:nth-child(6) .cross"))

  (screen, saved) = (tab.screen(), tab.stored(:local, "work/12"))
  tab.point_at("The ring, crossed out", 20, 20)
  tab.pointer_down()
  tab.pointer_up()
  tab.press("o")
  expect tab.screen() == screen and tab.stored(:local, "work/12") == saved

  walk_row(tab)
  tab.click("Start over")
  expect row(tab) == [] and crossed_out(tab) == [5] and not tab.is_visible("One fewer")
}

test "a crossed-out card leaves the row, and a finished painting brings the whole hand back" {
  set_time_limit(120s)
  tab = open_tab("/?village=12")
  walk_keys(tab, "aor")
  one_fewer(tab)
  expect row(tab) == ["arch", "ripple"]
  for _ in 0..2 { tab.press("backspace") }
  walk_keys(tab, "llarr")
  expect headline(tab) == "The stream, just like the sketch!"
  if each(false, true) {
    tab.reload()
    expect crossed_out(tab) == [] and headline(tab) == "The stream, just like the sketch!"
  }

  tab.click("Paint it again")
  expect tab.count(css(".hand button[aria-disabled=false]")) == 6 and crossed_out(tab) == []
  expect not tab.is_visible("One fewer")
  walk_keys(tab, "o")
  expect row(tab) == ["ring"] and tab.is_visible("One fewer")
}

// Village 30's hand is arch, arch, line, line, ring, peak.
test "of two like cards, the one that isn't in the row goes, and the key finds the other" {
  set_time_limit(120s)
  (used, spare) = each((2, 3), (3, 2))
  tab = open_tab("/?village=30")
  walk_cards(tab, [used, 0])
  one_fewer(tab)
  expect crossed_out(tab) == [spare] and row(tab) == ["line", "arch"]
  expect detail(tab) == "A passing neighbor crosses out one tall line."
  for _ in 0..2 { tab.press("backspace") }
  press_keys(tab, "ll")
  expect row(tab) == ["line"]
}

test "if both like cards are in the row, just one leaves" {
  tab = open_tab("/?village=30")
  walk_keys(tab, "lla")
  one_fewer(tab)
  expect crossed_out(tab) == [3] and row(tab) == ["line", "arch"]
}

test "two travelers keep their own crossed-out cards, through a reload and a switch" {
  set_time_limit(120s)
  tab = open_tab("/?village=12&travelers=2")
  walk_keys(tab, "a")
  one_fewer(tab)
  expect crossed_out(tab) == [4] and tab.is_visible("One fewer")
  tab.reload()
  expect crossed_out(tab) == [4] and detail(tab) == "A passing neighbor crosses out one tall line."
  one_fewer(tab)
  expect crossed_out(tab) == [3, 4] and not tab.is_visible("One fewer")
  expect detail(tab) == "A passing neighbor crosses out the other tall line."
  tab.click("One traveler")
  expect crossed_out(tab) == [] and not tab.is_visible("One fewer")
  tab.click("Two travelers")
  expect crossed_out(tab) == [3, 4] and row(tab) == ["arch"]
  walk_keys(tab, "rro")
  expect headline(tab) == "The gong and the lantern, just like the sketches!"
}

test "the first village can be cut down to its two arches" {
  set_time_limit(120s)
  tab = open_tab("/?village=1")
  walk_keys(tab, "r")
  for _ in 0..2 { one_fewer(tab) }
  expect crossed_out(tab) == [2, 3] and row(tab) == [] and not tab.is_visible("One fewer")
  walk_keys(tab, "aa")
  expect headline(tab) == "The bridge, just like the sketch!"
}

test "the line says which gesture went until the row changes, and what else can't wait" {
  set_time_limit(120s)
  went = "A passing neighbor crosses out the tall line."
  tab = open_tab("/?village=1")
  walk_keys(tab, "r")
  tab.set_storage_full(true)
  one_fewer(tab)
  expect detail(tab) == "{went} Your work isn't saved."
  tab.set_storage_full(false)
  walk_row(tab)
  expect detail(tab) == went
  expect hinted_row(tab) == ["arch"] and detail(tab) == shows_beginning
  expect hinted_row(tab) == ["arch", "arch"] and detail(tab) == shows_whole_way
  one_fewer(tab)
  expect detail(tab) == "A passing neighbor crosses out the ripple. This is the whole way."
  walk_row(tab)
  expect detail(tab) == "They bow their thanks, and the footprints dry."
}

// Line or ring and then both arches will cross village 3, and a first hint gives the line.
test "One fewer keeps the way that the player began, and hints go on along it" {
  tab = open_tab("/?village=3")
  walk_keys(tab, "o")
  one_fewer(tab)
  expect crossed_out(tab) == [2] and row(tab) == ["ring"]
  tab.press("backspace")
  expect not detail(tab).contains("neighbor")
  expect hinted_row(tab) == ["ring"]
}
