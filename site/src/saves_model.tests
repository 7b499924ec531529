// A plain model of what's saved, and games that are played both in it and on the page.
import json
import random
import test_tabs { BrowserTab, css, open_tab, wait }
import ./playing { crossed_out, detail, press_cards, row, start_walk, walk_row, warns }
import ./rules/plan { Plan }
import ./rules/puzzle { Card, Party }
import ./rules/seeding { PuzzleId }
import ./rules/work { Work }

with test_tabs

// The model has a sheet open in each of two tabs, at either puzzle of village 2 or 3, and puts
// whole sheets away.
data Desk { id: PuzzleId, plan: Plan, walks: List<List<Card>> = [], is_done: Bool = false }

data Drawer { unfinished: Map<PuzzleId, Desk> = Map(), paintings: Map<PuzzleId, Desk> = Map() }

fn fresh(id: PuzzleId) -> Desk { Desk { id, plan: Plan(id.puzzle()) } }

fn Drawer.open(self, id: PuzzleId) -> Desk {
  @paintings.get(id) else @unfinished.get(id) else fresh(id)
}

// A painting opens with the whole hand.
fn Drawer.put(edit self, desk: Desk) {
  if desk.is_done {
    var plan = Plan(desk.plan.puzzle)
    expect plan.arrange(desk.plan.cards)
    @paintings[desk.id] = Desk { ..desk, plan }
  } else {
    @unfinished[desk.id] = desk
  }
}

type Move =
  | add(Card)
  | take_back
  | hint
  | cross_out
  | send
  | send_and_leave
  | reload
  | leave
  | switch
  | change_tab

fn leave(tab: BrowserTab, edit desk: Desk, drawer: Drawer) {
  tab.click(if desk.id.village == 2 { "Next village" } else { "Previous village" })
  desk = drawer.open(PuzzleId { ..desk.id, village: 5 - desk.id.village })
}

// Makes a move both on the page and in the model, if the page would offer it.
fn play(move: Move, tab: BrowserTab, edit desk: Desk, edit drawer: Drawer) {
  match move {
    :reload => {
      tab.reload()
      desk = drawer.open(desk.id)
    }
    :leave => leave(tab, edit desk, drawer)
    :switch => {
      party: Party = if desk.id.party == :one { :two } else { :one }
      tab.click(if party == :one { "One traveler" } else { "Two travelers" })
      desk = drawer.open(PuzzleId { ..desk.id, party })
    }
    _ if desk.is_done => {
      tab.click("Paint it again")
      desk = fresh(desk.id)
    }
    :add(card) if not (desk.plan.cards + desk.plan.crossed_out).has(card) => {
      press_cards(tab, [card])
      if desk.plan.arrange(desk.plan.cards + [card]) { drawer.put(desk) }
    }
    :take_back if not desk.plan.cards.is_empty() => {
      tab.press("backspace")
      expect desk.plan.arrange(copy desk.plan.cards[..desk.plan.cards.size - 1])
      drawer.put(desk)
    }
    :hint if not desk.walks.is_empty() => {
      tab.click("Hint")
      desk.plan.take_hint()
      drawer.put(desk)
    }
    :cross_out if not desk.walks.is_empty() and desk.plan.has_spare() => {
      tab.click("One fewer")
      desk.plan.cross_out()
      drawer.put(desk)
    }
    :send if tab.is_enabled(css(".primary")) and tab.is_visible("Send them off") => {
      walk_row(tab)
      desk.walks.push(desk.plan.cards)
      desk.is_done = desk.plan.arrives()
      drawer.put(desk)
    }
    :send_and_leave if tab.is_enabled(css(".primary")) and tab.is_visible("Send them off") => {
      start_walk(tab, frame_rate: 4)
      wait(2s)
      drawer.put(desk)
      leave(tab, edit desk, drawer)
    }
    else => {}
  }
}

fn expect_to_show(tab: BrowserTab, desk: Desk) {
  expect row(tab) == desk.plan.gestures().map(stroke => Text(stroke.name))
  expect tab.count(css(".old-walk")) == min(desk.walks.size, 4) * desk.plan.puzzle.errands().size
  expect tab.is_visible(css(".inscription")) == desk.is_done
  expect tab.is_visible("Hint") == (not desk.is_done and not desk.walks.is_empty())
  expect tab.is_visible("One fewer") == (tab.is_visible("Hint") and desk.plan.has_spare())
  expect crossed_out(tab) == desk.plan.crossed_out.sorted()
  expect detail(tab).contains("crosses out") == (desk.plan.shows_crossing and not desk.is_done)
  if tab.is_visible("Send them off") and not desk.plan.shows_crossing {
    expect tab.has_text(css(".detail"), "neighbor") == desk.plan.shows_hint()
  }
}

fn expect_album(tab: BrowserTab, drawer: Drawer) {
  for (party, key) in [(Party.one, "album"), (Party.two, "album-two")] {
    saved = tab.stored(:local, key) else ""
    for village in [2, 3] {
      entry = "\{\"village\":{village},\"walks\":"
      match drawer.paintings.get(PuzzleId { village, party }) {
        some(desk) => expect saved.contains(entry + json.encode(desk.walks) + "}")
        none => expect not saved.contains(entry)
      }
    }
  }
}

fn expect_as_in_the_model(moves: [Move]) {
  tabs = [open_tab("/?village=3"), open_tab("/?village=3")]
  var desks = [fresh(PuzzleId { village: 3 }), fresh(PuzzleId { village: 3 })]
  var drawer = Drawer {}
  var at = 0
  for move in moves + [:reload, :leave] {
    if move == :change_tab {
      at = 1 - at
    } else {
      play(move, tabs[at], edit desks[at], edit drawer)
    }

    expect_to_show(tabs[at], desks[at])
    expect_album(tabs[at], drawer)
  }
}

// Sending and hinting come up twice as often, so that some games get as far as a painting.
const deck: List<Move> = [
  :add(0), :add(1), :add(2), :take_back, :hint, :hint, :send, :send, :send_and_leave, :reload,
  :leave, :change_tab,
]

// Each game needs a browser of its own, so there are a few long ones.
test "whatever two tabs do, each puzzle opens on its painting or its latest work" {
  set_time_limit(300s)
  var rng = random.new(each(1..=8))
  var moves = List<Move>()
  for _ in 0..40 { moves.push(deck[rng.below(deck.size)]) }
  expect_as_in_the_model(moves)
}

test "whatever two tabs do, neither of a village's puzzles changes the other's painting or work" {
  set_time_limit(300s)
  var rng = random.new(each(1..=4))
  with_switching = deck + [:switch, :switch]
  var moves: List<Move> = [:switch]
  for _ in 0..40 { moves.push(with_switching[rng.below(with_switching.size)]) }
  expect_as_in_the_model(moves + [:switch])
}

test "whatever two tabs do, each puzzle keeps the cards that were crossed out in its latest work" {
  set_time_limit(300s)
  var rng = random.new(each(1..=4))
  with_crossing = deck + [:switch, :cross_out, :cross_out, :cross_out]
  var moves: List<Move> = [:add(0), :send]
  for _ in 0..40 { moves.push(with_crossing[rng.below(with_crossing.size)]) }
  expect_as_in_the_model(moves)
}

// Drawn moves are seldom this lucky.
const long_games: List<List<Move>> = [
  // The later change is kept, whether it's to the row, a hint or a try. Opening isn't a change.
  [:add(0), :change_tab, :add(1), :change_tab, :reload, :send, :change_tab, :leave, :leave, :hint],
  // A row that's sent is there to send again, even if another tab had changed it.
  [:add(0), :change_tab, :add(2), :change_tab, :send_and_leave, :leave],
  // A tab that's behind can't spoil a painting, and one village's painting leaves another's work.
  [:leave, :add(1), :leave, :add(2), :send, :hint, :hint, :send, :change_tab, :add(0), :send],
  // Hints go on from where they were, and a repainting has its own.
  [:add(0), :send, :hint, :reload, :take_back, :leave, :leave, :hint, :hint, :send, :hint, :add(0)],
  // One tab paints the puzzle for two, while the other has work in hand for one, and then paints
  // it.
  [
    :add(2), :change_tab, :switch, :add(0), :add(1), :add(2), :send, :change_tab, :reload, :add(0),
    :add(1), :send, :switch,
  ],
  // A painting for one leaves the work for two, and doesn't stop more of it from being kept.
  [:switch, :add(0), :send, :switch, :add(2), :add(0), :add(1), :send, :switch, :hint],
  // Two tabs cross out different cards, and the later one's row and hand are kept together.
  [
    :add(3), :send, :change_tab, :reload, :take_back, :add(2), :cross_out, :change_tab, :cross_out,
    :change_tab, :reload, :hint,
  ],
  // What's crossed out in a repainting is dropped with it.
  [
    :add(0), :send, :cross_out, :hint, :hint, :hint, :send, :reload, :send, :add(0), :send,
    :cross_out,
  ],
]

test "longer games go as they do in the model" {
  set_time_limit(300s)
  expect_as_in_the_model(long_games[each(0..long_games.size)])
}

test "whatever is pressed, work that isn't in the storage is warned of, and saved work isn't" {
  set_time_limit(300s)
  (party, key, seed) = each((Party.one, "work/30", 1), (Party.two, "work-two/30", 2))
  var rng = random.new(seed)
  tab = open_tab("/?village=30&travelers={Int(party) + 1}")
  var desk = fresh(PuzzleId { village: 30, party })
  changes: List<Move> = [:add(0), :add(2), :add(3), :take_back, :hint, :cross_out, :send, :send]
  for move in [Move.add(0), Move.send] + List.filled_by(24, _ => changes[rng.below(changes.size)]) {
    is_full = rng.below(3) > 0
    tab.set_storage_full(is_full)

    // This drawer gets whatever the move had to save.
    var drawer = Drawer {}
    play(move, tab, edit desk, edit drawer)
    if desk.is_done { break }
    is_kept = tab.stored(:local, key) == json.encode(Work.of(desk.plan, desk.walks))
    if not is_kept { expect warns(tab) }
    if not is_full and drawer.unfinished.size > 0 { expect is_kept and not warns(tab) }
  }
}
