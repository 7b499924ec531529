import test_tabs { css, open_tab, wait }
import ./playing { headline, row }

with test_tabs

test "a village can be crossed with the keys alone" {
  tab = open_tab("/")
  for key in ["backspace", "g", "o", "r", "r", "l"] { tab.press(key) }
  expect row(tab) == ["ripple", "line"]
  tab.set_frame_rate(10)
  for key in ["backspace", "backspace", "a", "a", "g", "backspace"] { tab.press(key) }
  expect row(tab) == ["arch", "arch"]
  wait(15s)
  expect headline(tab) == "The bridge, just like the sketch!"
  tab.press("g")
  expect tab.is_visible("Village 2")
}

test "the help lists the keys, which do nothing while it's open" {
  tab = open_tab("/")
  tab.click("How to play")
  expect tab.is_visible("Take back the last gesture")
  expect tab.is_visible("Both follow every gesture,")
  expect tab.has_text(css("dialog"), "One fewer gives less away: each press crosses out a card")
  tab.press("a")
  tab.press("escape")
  expect row(tab) == [] and not tab.is_visible("Take back the last gesture")
}
