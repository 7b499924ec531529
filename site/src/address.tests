import test_tabs { css, open_tab }
import ./playing { walk_keys }

with test_tabs

test "the address chooses the village, and a bad one gets the first" {
  expect open_tab("/?village=12").count(css(".landmark")) == 12
  for bad in ["0", "1000", "-3", "cat", ""] {
    expect open_tab("/?village={bad}").count(css(".landmark")) == 6
  }
}

test "only travelers=2 means two, and the arrows keep the number" {
  set_time_limit(120s)
  tab = open_tab("/?travelers=2")
  expect tab.address() == "/?village=1&travelers=2"
  tab.visit("/?village=12&travelers=2")
  expect tab.is_visible("0 of 4")
  tab.click("Previous village")
  expect tab.address() == "/?village=11&travelers=2"
  for other in ["1", "3", "02", "%2B2", "2.0", "two", ""] {
    tab.visit("/?village=12&travelers={other}")
    expect tab.is_visible("0 of 5")
  }

  tab.click("Next village")
  expect tab.address() == "/?village=13"
}

test "the road has two ends" {
  expect open_tab("/?village=1").is_disabled("Previous village")
  expect open_tab("/?village=999").is_disabled("Next village")
}

test "the last village leads back to the first, with the same number of travelers" {
  set_time_limit(120s)
  (party, keys) = each(("", "oorla"), ("&travelers=2", "aoocr"))
  tab = open_tab("/?village=999{party}")
  walk_keys(tab, keys)
  expect tab.texts(css(".primary")) == ["Back to the first village"]
  tab.click("Back to the first village")
  expect tab.address() == "/?village=1{party}"
}
