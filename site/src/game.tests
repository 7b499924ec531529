import test_tabs { css, open_tab, wait }
import ./playing { attributes, direct, distance_to, headline, mime, row }

with test_tabs

test "one arch leads to the cat, and a second leads on to the bridge" {
  tab = open_tab("/")
  direct(tab, [0])
  expect headline(tab) == "A fine cat, but not the bridge."
  expect distance_to(tab, 390, 738) < 90.0

  mime(tab, [1])
  expect distance_to(tab, 130, 628) == 0.0
  direct(tab, [])
  expect headline(tab) == "The bridge, just like the sketch!"
  expect distance_to(tab, 700, 613) < 90.0
}

test "each gesture hangs in the air until it has been followed" {
  tab = open_tab("/")
  mime(tab, [2, 3])
  expect attributes(tab, ".air > g", "data-stroke", inside: ".stroke") == ["ripple", "line"]
  tab.set_frame_rate(10)
  tab.click("Send them off")
  wait(5s)
  expect attributes(tab, ".air > g", "data-stroke", inside: ".stroke") == ["line"]
}

test "nobody sets off without directions, and starting over clears them" {
  tab = open_tab("/")
  expect tab.is_disabled("Send them off")
  direct(tab, [2, 3])
  tab.click("Start over")
  expect row(tab) == [] and distance_to(tab, 130, 628) == 0.0
}

test "the row can't be changed during a walk, and a double click doesn't hurry it" {
  tab = open_tab("/")
  mime(tab, [2])
  tab.set_frame_rate(10)
  tab.double_click("Send them off")
  wait(3s)
  expect tab.is_visible("Hurry them along")
  expect tab.is_disabled("Mime the tall line") and tab.is_disabled("Take back the ripple")
}

test "after a wrong turn, each hint gives one more gesture of a way across" {
  tab = open_tab("/?village=3")
  expect not tab.is_visible("Hint")
  direct(tab, [3])
  tab.click("Hint")
  expect row(tab) == ["line"]
  tab.click("Hint")
  expect row(tab) == ["line", "arch"]
  tab.double_click("Hint")
  expect row(tab) == ["line", "arch", "arch"]
  direct(tab, [])
  expect headline(tab) == "The bridge, just like the sketch!" and not tab.is_visible("Hint")
}

test "a hint doesn't take away a good beginning" {
  tab = open_tab("/?village=12")
  direct(tab, [4, 3, 5])
  tab.click("Hint")
  expect row(tab) == ["line", "line", "arch"]
}
