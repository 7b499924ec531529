import test_tabs { css, open_tab }

with test_tabs

test "the page shows every stroke and every thing" {
  tab = open_tab("/")
  expect tab.count(css(".glyph")) == 6 and tab.count(css(".landmark")) == 24
}
