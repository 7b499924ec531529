import test_tabs { BrowserTab, css, open_tab, wait }
import ../playing { attributes, crossed_out, headline, press_cards, row, start_walk, walk_keys }

with test_tabs

test "gestures go into the row in order, and come back out" {
  tab = open_tab("/")
  expect tab.is_visible("0 of 2")
  press_cards(tab, [3, 2])
  expect row(tab) == ["line", "ripple"] and tab.is_visible("2 of 2")
  tab.click("Take back the tall line")
  press_cards(tab, [1])
  expect row(tab) == ["ripple", "arch"]
}

test "a spent card can't be used again, and a full row takes no more" {
  tab = open_tab("/")
  press_cards(tab, [2])
  expect tab.is_disabled("Mime the ripple")
  press_cards(tab, [0, 3])
  expect row(tab) == ["ripple", "arch"]
}

test "the row can be put in another order" {
  tab = open_tab("/")
  press_cards(tab, [2, 3])
  tab.press_in("Move ripple", "space")
  tab.press("right")
  tab.press("space")
  expect row(tab) == ["line", "ripple"]
}

test "dragging a gesture moves it, and doesn't take it back" {
  tab = open_tab("/")
  press_cards(tab, [2, 3])
  tab.drag("Take back the ripple", "Take back the tall line")
  expect row(tab) == ["line", "ripple"]
}

// Presses five times a second, until `overrun` presses after the walk has ended.
fn hurry_past_the_end(tab: BrowserTab, overrun: Int, press: fn()) {
  while headline(tab) == "The traveler wants the bridge." {
    press()
    wait(200ms)
  }

  for _ in 0..overrun {
    press()
    wait(200ms)
  }
}

data Ending { cards: List<Card>, row: List<Text>, headline: Text }

const endings: List<Ending> = [
  Ending { cards: [2, 3], row: ["ripple", "line"], headline: "A fine pine, but not the bridge." },
  Ending { cards: [0, 1], row: ["arch", "arch"], headline: "The bridge, just like the sketch!" },
]

test "a key that's held to hurry does nothing once the walk has ended" {
  set_time_limit(120s)
  ending = endings[each(0, 1)]
  (key, is_held_to_send) = each(("g", true), ("g", false), ("enter", false), ("space", false))
  tab = open_tab("/")
  tab.set_frame_rate(10)
  press_cards(tab, ending.cards)
  if not is_held_to_send { tab.press_in("Send them off", "enter") }
  tab.key_down(key)
  hurry_past_the_end(tab, 10, () => tab.key_repeat(key))
  tab.key_up(key)
  expect headline(tab) == ending.headline and row(tab) == ending.row
  wait(1s)
  tab.press(key)
  expect row(tab) == []
}

test "a late press that was meant to hurry does nothing, whichever button it lands on" {
  set_time_limit(120s)
  ending = endings[each(0, 1)]
  tab = open_tab("/")
  press_cards(tab, ending.cards)
  start_walk(tab)

  // The smaller buttons appear at the right end of the main one.
  tab.point_at(css(".actions"), each(100.0, 215.0, 285.0, 340.0), 20)
  hurry_past_the_end(tab, 2, () => {
    tab.pointer_down()
    tab.pointer_up()
    tab.press("g")
  })

  expect headline(tab) == ending.headline and row(tab) == ending.row and tab.downloads().is_empty()
  expect crossed_out(tab) == []
  wait(1s)
  tab.click(css(".primary"))
  expect row(tab) == []
}

test "a press too many on One fewer lands on nothing, and then the buttons close up" {
  set_time_limit(120s)
  tab = open_tab("/?village=12")
  walk_keys(tab, "a")
  (hint, last) = (tab.bounding_box("Hint"), tab.bounding_box("One fewer"))
  tab.point_at("One fewer", each(5.0, last.width - 5.0), 20)
  for _ in 0..3 {
    tab.pointer_down()
    tab.pointer_up()
    wait(200ms)
  }

  expect crossed_out(tab) == [5] and row(tab) == ["arch"] and tab.is_visible("Send them off")
  expect not tab.is_visible("One fewer") and tab.bounding_box("Hint") == hint
  wait(1s)
  expect tab.texts(css(".actions button")) == ["Send them off", "Hint"]
  expect tab.bounding_box("Hint").x > last.x
}

test "a gesture that's lifted when its card is crossed out doesn't come back" {
  set_time_limit(120s)
  tab = open_tab("/?village=12")
  walk_keys(tab, "aor")
  tab.press_in("Move ring", "space")
  tab.press("right")
  tab.click("One fewer")
  wait(1s)
  expect crossed_out(tab) == [5] and row(tab) == ["arch", "ripple"]
}

test "a gesture that's still lifted goes back to its place when the traveler sets off" {
  tab = open_tab("/")
  tab.set_frame_rate(10)
  press_cards(tab, [2, 3])
  tab.press_in("Move ripple", "space")
  tab.press("right")
  tab.press("g")
  wait(1s)
  expect attributes(tab, ".air > g", "data-stroke", inside: ".stroke") == ["ripple", "line"]
  expect tab.bounding_box("Take back the ripple").x < tab.bounding_box("Take back the tall line").x
}

type Lift = keys | pointer | handle

test "however a move was begun, the row that shows during a walk is the one that's followed" {
  set_time_limit(120s)
  tab = open_tab("/")
  tab.set_frame_rate(10)
  press_cards(tab, [2, 3])
  wait(1s)
  places = tab.bounding_boxes(css(".slots .tile"))
  match each(Lift.keys, Lift.pointer, Lift.handle) {
    :keys => {
      tab.press_in("Move tall line", "space")
      tab.press("left")
    }
    :pointer => {
      tab.hover("Take back the ripple")
      tab.pointer_down()
      for x in [50.0, 110.0] { tab.point_at(css(".slots"), x, 25) }
    }
    :handle => tab.tap("Move ripple")
  }

  if each(true, false) { tab.press("g") } else { tab.press_in("Send them off", "enter") }
  wait(1500ms)
  expect tab.is_visible("Hurry them along")
  expect tab.bounding_boxes(css(".slots .tile")) == places
  expect row(tab) == attributes(tab, ".air > g", "data-stroke", inside: ".stroke")
}
