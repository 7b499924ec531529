import test_tabs { css, open_tab, wait }
import ./playing { direct, headline, mime, row }

with test_tabs

// Village 30's hand is arch, arch, line, line, ring, peak.
const way_across_30 = [4, 2, 5, 0, 1]

test "a row, its tries and its hints are all there after leaving and reloading" {
  tab = open_tab("/?village=30")
  direct(tab, [0])
  expect headline(tab) == "A fine cat, but not the mushroom."
  tab.click("Hint")
  expect row(tab) == ["ring"]
  tab.click("Next village")
  expect row(tab) == [] and not tab.is_visible("Hint")
  tab.reload()
  tab.click("Previous village")
  expect row(tab) == ["ring"] and tab.is_visible("Hint") and tab.count(css(".old-walk")) == 1
  tab.click("Take back the ring")
  tab.click("Hint")
  expect row(tab) == ["ring", "line"]
}

test "a walk that's cut short is no try and no painting, and its row can be sent again" {
  set_time_limit(120s)
  tab = open_tab("/?village=30")
  start = tab.attribute(css(".traveler"), "transform")
  mime(tab, way_across_30)
  tab.set_frame_rate(10)
  tab.click("Send them off")
  wait(5s)
  expect tab.attribute(css(".traveler"), "transform") != start
  tab.reload()
  expect row(tab) == ["ring", "line", "peak", "arch", "arch"]
  expect tab.attribute(css(".traveler"), "transform") == start
  expect not tab.is_visible("Hint") and tab.stored(:local, "album") is none

  direct(tab, [])
  expect headline(tab) == "The mushroom, just like the sketch!"
  expect tab.stored(:local, "album") == `{"entries":[{"village":30,"walks":[[4,2,5,0,1]]}]}`

  // An unfinished repainting is dropped.
  tab.click("Paint it again")
  mime(tab, [5])
  expect row(tab) == ["peak"]
  tab.reload()
  expect headline(tab) == "The mushroom, just like the sketch!" and tab.count(css(".road")) == 5
  expect tab.stored_keys(:local) == ["album"]
}
