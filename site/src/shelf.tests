import json
import test_tabs { BrowserTab, css, open_tab, wait }
import ./playing { direct, headline, mime, row }
import ./rules/plan { Plan }
import ./rules/puzzle { Card }
import ./rules/seeding { VillageNumber, puzzle_for }

with test_tabs

// Village 30's hand is arch, arch, line, line, ring, peak.
const way_across_30 = [4, 2, 5, 0, 1]

test "a row, its tries and its hints are all there after leaving and reloading" {
  tab = open_tab("/?village=30")
  direct(tab, [0])
  expect headline(tab) == "A fine cat, but not the mushroom."
  tab.click("Hint")
  expect row(tab) == ["ring"]
  tab.click("Next village")
  expect row(tab) == [] and not tab.is_visible("Hint")
  tab.reload()
  tab.click("Previous village")
  expect row(tab) == ["ring"] and tab.is_visible("Hint") and tab.count(css(".old-walk")) == 1
  tab.click("Take back the ring")
  tab.click("Hint")
  expect row(tab) == ["ring", "line"]
}

test "a walk that's cut short is no try and no painting, and its row can be sent again" {
  set_time_limit(120s)
  tab = open_tab("/?village=30")
  start = tab.attribute(css(".traveler"), "transform")
  mime(tab, way_across_30)
  tab.set_frame_rate(10)
  tab.click("Send them off")
  wait(5s)
  expect tab.attribute(css(".traveler"), "transform") != start
  tab.reload()
  expect row(tab) == ["ring", "line", "peak", "arch", "arch"]
  expect tab.attribute(css(".traveler"), "transform") == start
  expect not tab.is_visible("Hint") and tab.stored(:local, "album") is none

  direct(tab, [])
  expect headline(tab) == "The mushroom, just like the sketch!"
  expect tab.stored(:local, "album") == `{"entries":[{"village":30,"walks":[[4,2,5,0,1]]}]}`

  // An unfinished repainting is dropped.
  tab.click("Paint it again")
  mime(tab, [5])
  expect row(tab) == ["peak"]
  tab.reload()
  expect headline(tab) == "The mushroom, just like the sketch!" and tab.count(css(".road")) == 5
  expect tab.stored_keys(:local) == ["album"]
}

// The model has a sheet open in each of two tabs, in village 2 or 3, and puts whole sheets away.
data Desk {
  village: VillageNumber,
  plan: Plan,
  walks: List<List<Card>> = [],
  is_done: Bool = false,
}

data Drawer { unfinished: Map<Int, Desk> = Map(), paintings: Map<Int, Desk> = Map() }

fn fresh(village: VillageNumber) -> Desk { Desk { village, plan: Plan(puzzle_for(village)) } }

fn Drawer.open(self, village: VillageNumber) -> Desk {
  @paintings.get(village) else @unfinished.get(village) else fresh(village)
}

fn Drawer.put(edit self, desk: Desk) {
  if desk.is_done { @paintings[desk.village] = desk } else { @unfinished[desk.village] = desk }
}

type Place = Int where 0 <= it <= 2
type Move = add(Place) | take_back | hint | send | send_and_leave | reload | leave | change_tab
type Moves = List<Move> where it.size <= 16

fn leave(tab: BrowserTab, edit desk: Desk, drawer: Drawer) {
  tab.click(if desk.village == 2 { "Next village" } else { "Previous village" })
  desk = drawer.open(5 - desk.village)
}

// Makes a move both on the page and in the model, if the page would offer it.
fn play(move: Move, tab: BrowserTab, edit desk: Desk, edit drawer: Drawer) {
  match move {
    :reload => {
      tab.reload()
      desk = drawer.open(desk.village)
    }
    :leave => leave(tab, edit desk, drawer)
    _ if desk.is_done => {
      tab.click("Paint it again")
      desk = fresh(desk.village)
    }
    :add(card) if not desk.plan.cards.has(card) => {
      mime(tab, [card])
      if desk.plan.arrange(desk.plan.cards + [card]) { drawer.put(desk) }
    }
    :take_back if not desk.plan.cards.is_empty() => {
      tab.press("backspace")
      expect desk.plan.arrange(copy desk.plan.cards[..desk.plan.cards.size - 1])
      drawer.put(desk)
    }
    :hint if not desk.walks.is_empty() => {
      tab.click("Hint")
      desk.plan.take_hint()
      drawer.put(desk)
    }
    :send if tab.is_enabled(css(".primary")) and tab.is_visible("Send them off") => {
      direct(tab, [])
      desk.walks.push(desk.plan.cards)
      desk.is_done = desk.plan.arrives()
      drawer.put(desk)
    }
    :send_and_leave if tab.is_enabled(css(".primary")) and tab.is_visible("Send them off") => {
      tab.set_frame_rate(4)
      tab.click("Send them off")
      wait(2s)
      drawer.put(desk)
      leave(tab, edit desk, drawer)
    }
    else => {}
  }
}

fn expect_to_show(tab: BrowserTab, desk: Desk) {
  expect row(tab) == desk.plan.gestures().map(stroke => Text(stroke.name))
  expect tab.count(css(".old-walk")) == min(desk.walks.size, 4)
  expect tab.is_visible(css(".inscription")) == desk.is_done
  expect tab.is_visible("Hint") == (not desk.is_done and not desk.walks.is_empty())
  if tab.is_visible("Send them off") {
    expect tab.has_text(css(".detail"), "neighbor") == desk.plan.shows_hint()
  }
}

fn expect_album(tab: BrowserTab, drawer: Drawer) {
  saved = tab.stored(:local, "album") else ""
  for village in [2, 3] {
    entry = "\{\"village\":{village},\"walks\":"
    match drawer.paintings.get(village) {
      some(desk) => expect saved.contains(entry + json.encode(desk.walks) + "}")
      none => expect not saved.contains(entry)
    }
  }
}

fn expect_as_in_the_model(moves: [Move]) {
  tabs = [open_tab("/?village=3"), open_tab("/?village=3")]
  var desks = [fresh(3), fresh(3)], drawer = Drawer {}, at = 0
  for move in moves + [:reload, :leave] {
    if move == :change_tab {
      at = 1 - at
    } else {
      play(move, tabs[at], edit desks[at], edit drawer)
    }

    expect_to_show(tabs[at], desks[at])
    expect_album(tabs[at], drawer)
  }
}

test "whatever two tabs do, each village opens on its painting or its latest work" (moves: Moves) {
  set_time_limit(300s)
  expect_as_in_the_model(moves)
}

// Drawn moves are seldom this lucky.
const long_games: List<List<Move>> = [
  // The later change is kept, whether it's to the row, a hint or a try. Opening isn't a change.
  [:add(0), :change_tab, :add(1), :change_tab, :reload, :send, :change_tab, :leave, :leave, :hint],
  // A row that's sent is there to send again, even if another tab had changed it.
  [:add(0), :change_tab, :add(2), :change_tab, :send_and_leave, :leave],
  // A tab that's behind can't spoil a painting, and one village's painting leaves another's work.
  [:leave, :add(1), :leave, :add(2), :send, :hint, :hint, :send, :change_tab, :add(0), :send],
  // Hints go on from where they were, and a repainting has its own.
  [:add(0), :send, :hint, :reload, :take_back, :leave, :leave, :hint, :hint, :send, :hint, :add(0)],
]

test "longer games go as they do in the model" {
  set_time_limit(300s)
  expect_as_in_the_model(long_games[each(0..long_games.size)])
}
