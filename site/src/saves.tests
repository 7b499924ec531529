// What the page says when the browser refuses a save.
import test_tabs { open_tab, wait }
import ./playing { detail, headline, press_cards, press_keys, row, walk_keys, walk_row, warns }

with test_tabs

test "a full browser says so, and a painting that it can't save leaves its row to send again" {
  warning = "This browser isn't saving your work, so it will be lost if you leave."
  tab = open_tab("/?village=1")
  tab.set_storage_full(true)
  press_cards(tab, [0])
  expect row(tab) == ["arch"] and tab.is_visible(warning)
  tab.set_storage_full(false)
  press_cards(tab, [1])
  expect not tab.is_visible(warning)

  tab.set_storage_full(true)
  walk_row(tab)
  expect headline(tab) == "The bridge, just like the sketch!"
  tab.reload()
  expect row(tab) == ["arch", "arch"] and headline(tab) == "The traveler wants the bridge."
}

test "each hint that the browser refuses says so, until a save succeeds" {
  set_time_limit(120s)
  tab = open_tab("/?village=12")
  walk_keys(tab, "a")
  tab.set_storage_full(true)
  tab.reload()
  expect not warns(tab)
  for number in 1..=5 {
    tab.click("Hint")
    expect warns(tab)
    expect detail(tab).contains(if number < 5 { "how to begin" } else { "the whole way" })
  }

  tab.set_storage_full(false)
  tab.press("backspace")
  expect not warns(tab)
  tab.reload()
  expect row(tab) == ["line", "line", "arch", "ripple"]
}

test "a wrong turn that the browser refuses says so, and so does the next walk" {
  set_time_limit(120s)
  travelers = each(1, 2)
  tab = open_tab("/?village=12&travelers={travelers}")
  press_keys(tab, "a")
  tab.set_storage_full(true)
  walk_row(tab)
  if travelers == 1 {
    expect headline(tab) == "A fine mushroom, but not the stream."
  }

  expect tab.is_visible("Start over") and warns(tab)
  press_keys(tab, "og")
  wait(2s)
  expect tab.is_visible("Hurry them along") and warns(tab)
}

test "a painting that the browser refuses says so wherever it shows, until it's saved" {
  set_time_limit(120s)
  tab = open_tab("/?village=1")
  press_keys(tab, "aa")
  tab.set_storage_full(true)
  walk_row(tab)
  expect headline(tab) == "The bridge, just like the sketch!" and warns(tab)
  tab.click("Dismiss")
  tab.set_storage_full(false)
  tab.click("Next village")
  press_keys(tab, "a")
  expect not warns(tab)
  tab.click("Previous village")
  expect headline(tab) == "The bridge, just like the sketch!" and warns(tab)
  tab.click("Paint it again")
  expect warns(tab)
  if each(true, false) {
    walk_keys(tab, "aa")
  } else {
    for _ in 0..2 { tab.click("Next village") }
    walk_keys(tab, "laa")
    for _ in 0..2 { tab.click("Previous village") }
  }

  expect not warns(tab)
  tab.reload()
  expect headline(tab) == "The bridge, just like the sketch!"
}
