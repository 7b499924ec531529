import test_tabs { css, open_tab }

with test_tabs

test "the first village's landmarks are drawn where the rules have them" {
  tab = open_tab("/")
  expect tab.count(css(".landmark")) == 6 and tab.count(css(".grove")) == 2
  expect tab.attribute(css("[data-thing=cat]"), "transform") == "translate(390.0 690.0)"
  expect tab.attribute(css("[data-thing=cat]"), "aria-label") == "cat: arch and curl"
}

test "the address chooses the village, and a bad one gets the first" {
  expect open_tab("/?village=12").count(css(".landmark")) == 12
  for bad in ["0", "1000", "-3", "cat", ""] {
    expect open_tab("/?village={bad}").count(css(".landmark")) == 6
  }
}
