import test_tabs { open_tab }
import ../playing { mime, row }

with test_tabs

test "gestures go into the row in order, and come back out" {
  tab = open_tab("/")
  expect tab.is_visible("0 of 2")
  mime(tab, [3, 2])
  expect row(tab) == ["line", "ripple"] and tab.is_visible("2 of 2")
  tab.click("Take back the tall line")
  mime(tab, [1])
  expect row(tab) == ["ripple", "arch"]
}

test "a spent card can't be used again, and a full row takes no more" {
  tab = open_tab("/")
  mime(tab, [2])
  expect tab.is_disabled("Mime the ripple")
  mime(tab, [0, 3])
  expect row(tab) == ["ripple", "arch"]
}

test "the row can be put in another order" {
  tab = open_tab("/")
  mime(tab, [2, 3])
  tab.press_in("Move ripple", "space")
  tab.press("right")
  tab.press("space")
  expect row(tab) == ["line", "ripple"]
}

test "dragging a gesture moves it, and doesn't take it back" {
  tab = open_tab("/")
  mime(tab, [2, 3])
  tab.drag("Take back the ripple", "Take back the tall line")
  expect row(tab) == ["line", "ripple"]
}
