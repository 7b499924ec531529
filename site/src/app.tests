import test_tabs { css, open_tab }

with test_tabs

test "the page shows the six strokes" { expect open_tab("/").count(css(".stroke")) == 6 }
