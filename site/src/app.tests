import test_tabs { css, open_tab, wait }
import ./playing { distance_to, headline, mime }

with test_tabs

test "the first village's landmarks are drawn where the rules have them" {
  tab = open_tab("/")
  expect tab.count(css(".landmark")) == 6 and tab.count(css(".grove")) == 2
  expect tab.attribute(css("[data-thing=cat]"), "transform") == "translate(390.0 690.0)"
  expect tab.attribute(css("[data-thing=cat]"), "aria-label") == "cat: arch and curl"
}

test "the address chooses the village, and a bad one gets the first" {
  expect open_tab("/?village=12").count(css(".landmark")) == 12
  for bad in ["0", "1000", "-3", "cat", ""] {
    expect open_tab("/?village={bad}").count(css(".landmark")) == 6
  }
}

test "a phone gets a tall sheet, with the longest row and its button on the screen" {
  tab = open_tab("/?village=12")
  tab.resize(each(320, 390), 800)
  mime(tab, [0, 1, 2, 3, 4])
  expect tab.attribute(css("#painting"), "viewBox") == "0 0 700.0 1130.0"
  expect not tab.overflows_horizontally(css("html"))
  button = tab.bounding_box("Send them off")
  expect button.y + button.height <= 800.0
}

test "turning the sheet in the middle of a walk doesn't change where it ends" {
  tab = open_tab("/")
  mime(tab, [0])
  tab.set_frame_rate(10)
  tab.click("Send them off")
  wait(3s)
  tab.resize(390, 800)
  wait(5s)
  expect headline(tab) == "A fine cat, but not the bridge."
  expect tab.attribute(css("[data-thing=cat]"), "transform") == "translate(560.0 520.0)"
  expect distance_to(tab, 560, 568) < 90.0
}

test "pressing things at random never breaks the page" {
  set_time_limit(120s)
  tab = open_tab("/?village={each(1, 12)}")
  tab.set_frame_rate(10)
  for _ in 0..6 {
    tab.run_random_steps(12)
    wait(3s)
  }
}

test "the sketch is the goal's own drawing, and a grove is drawn where it blocks the view" {
  tab = open_tab("/")
  sketched = tab.attribute(css(".sketch > path:first-child"), "d")
  expect sketched is not none
    and sketched == tab.attribute(css("[data-thing=bridge] > path:first-child"), "d")
  expect tab.count(css(".grove[transform='translate(620.0 405.0)']")) == 1
}
