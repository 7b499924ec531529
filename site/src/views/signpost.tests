import test_tabs { css, open_tab, wait }
import ../playing { headline, press_keys, row, walk_keys }

with test_tabs

test "each of a village's puzzles keeps its own row and hints, through switching and reloading" {
  set_time_limit(120s)
  tab = open_tab("/?village=379")
  tab.click("Two travelers")
  expect tab.address() == "/?village=379&travelers=2"
  expect tab.attribute("Two travelers", "aria-pressed") == "true"
  expect headline(tab) == "The traveler wants the gong, and the friend the lantern."
  walk_keys(tab, "al")
  tab.click("Hint")
  expect row(tab) == ["arch", "line", "curl"]

  tab.click("One traveler")
  expect tab.address() == "/?village=379" and row(tab) == [] and not tab.is_visible("Hint")
  press_keys(tab, "r")
  tab.reload()
  tab.click("Two travelers")
  tab.click("Hint")
  expect row(tab) == ["arch", "line", "curl", "ring"]
  expect tab.is_visible("A passing neighbor shows you the whole way.")
  tab.click("One traveler")
  expect row(tab) == ["ripple"]
}

test "switching cuts a walk short, and pressing the number that's chosen doesn't" {
  set_time_limit(120s)
  (here, there, keys) =
    each(("One traveler", "Two travelers", "laa"), ("Two travelers", "One traveler", "aal"))
  tab = open_tab("/?village=3")
  tab.set_frame_rate(4)
  tab.click(here)
  press_keys(tab, keys + "g")
  wait(6s)
  tab.click(here)
  expect tab.is_visible("Hurry them along")
  tab.click(there)
  wait(40s)
  expect row(tab) == [] and tab.count(css(".what")) == 0 and tab.stored_keys(:local).size == 1
  tab.click(here)
  expect row(tab).size == 3 and tab.is_visible("Send them off") and not tab.is_visible("Hint")
}
