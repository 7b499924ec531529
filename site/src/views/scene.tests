import test_tabs { css, open_tab, wait }
import ../playing { distance_to, headline, press_cards, start_walk }

with test_tabs

test "turning the sheet in the middle of a walk doesn't change where it ends" {
  tab = open_tab("/")
  press_cards(tab, [0])
  start_walk(tab)
  wait(3s)
  tab.resize(390, 800)
  wait(5s)
  expect headline(tab) == "A fine cat, but not the bridge."
  expect tab.attribute(css("[data-thing=cat]"), "transform") == "translate(560.0 520.0)"
  expect distance_to(tab, 560, 568) < 90.0
}
