import json
import random
import test_tabs { BrowserTab, css, open_tab, wait }
import ./playing {
  crossed_out, detail, headline, press_cards, press_keys, row, start_walk, walk_cards, walk_keys,
  walk_row, walk_rows_at_once,
}
import ./rules/plan { Plan }
import ./rules/puzzle { Card, Party }
import ./rules/seeding { PuzzleId }
import ./rules/work { Work }

with test_tabs

// Village 30's hand is arch, arch, line, line, ring, peak.
const way_across_30 = [4, 2, 5, 0, 1]

test "a row, its tries and its hints are all there after leaving and reloading" {
  tab = open_tab("/?village=30")
  walk_cards(tab, [0])
  expect headline(tab) == "A fine cat, but not the mushroom."
  tab.click("Hint")
  expect row(tab) == ["ring"]
  tab.click("Next village")
  expect row(tab) == [] and not tab.is_visible("Hint")
  tab.reload()
  tab.click("Previous village")
  expect row(tab) == ["ring"] and tab.is_visible("Hint") and tab.count(css(".old-walk")) == 1
  tab.click("Take back the ring")
  tab.click("Hint")
  expect row(tab) == ["ring", "line"]
}

test "a walk that's cut short is no try and no painting, and its row can be sent again" {
  set_time_limit(120s)
  tab = open_tab("/?village=30")
  start = tab.attribute(css(".traveler"), "transform")
  press_cards(tab, way_across_30)
  start_walk(tab)
  wait(5s)
  expect tab.attribute(css(".traveler"), "transform") != start
  tab.reload()
  expect row(tab) == ["ring", "line", "peak", "arch", "arch"]
  expect tab.attribute(css(".traveler"), "transform") == start
  expect not tab.is_visible("Hint") and tab.stored(:local, "album") is none

  walk_row(tab)
  expect headline(tab) == "The mushroom, just like the sketch!"
  expect tab.stored(:local, "album") == `{"entries":[{"village":30,"walks":[[4,2,5,0,1]]}]}`

  // An unfinished repainting is dropped.
  tab.click("Paint it again")
  press_cards(tab, [5])
  expect row(tab) == ["peak"]
  tab.reload()
  expect headline(tab) == "The mushroom, just like the sketch!" and tab.count(css(".road")) == 5
  expect tab.stored_keys(:local) == ["album"]
}

test "work with a card used twice gives just its own village a fresh sheet" {
  set_time_limit(120s)
  tab = open_tab("/?village=30")
  walk_cards(tab, way_across_30)
  for (village, card) in [(7, 3), (8, 5)] {
    tab.visit("/?village={village}")
    press_cards(tab, [card])
  }

  kept = tab.stored(:local, "work/7") else ""
  expect kept.contains(`"row":[3]`)
  tab.store(:local, "work/7", kept.replace(`"row":[3]`, `"row":[3,3]`))
  tab.reload()
  expect row(tab) == ["curl"]
  tab.click("Previous village")
  expect row(tab) == [] and headline(tab) == "The traveler wants the bridge."
  tab.visit("/?village=30")
  expect headline(tab) == "The mushroom, just like the sketch!"
}

const saved_work = `{"row":[2],"tries":[[0]],"hinted_way":[0,1],"hint_size":1}`

// Each part is in turn of the wrong kind or out of range. Then cards are crossed out that can't be,
// and then there's a try that arrives.
fn spoiled_works() -> List<Text> {
  odd = ["null", `"x"`, "-1", "99999999999999999999", "[9]", "[[]]"]
  ["[2]", "[[0]]", "[0,1]", "1"].flat_map(
    part => odd.map(it => saved_work.replace(":{part}", ":{it}"))
  )
    + ["[0]", "[2]", "[3,3]", "[9]", `"x"`].map(
      it => saved_work.replace("}", ",\"crossed_out\":{it}}")
    )
    + [saved_work.replace("[[0]]", "[[0,1]]"), saved_work.first_bytes(30), "", `{}`]
}

test "work that can't be read or isn't allowed gives a fresh sheet, which is kept in its turn" {
  set_time_limit(240s)
  tab = open_tab("/?village=1")
  tab.store(:local, "work/1", saved_work)
  tab.reload()
  expect row(tab) == ["ripple"] and tab.is_visible("Hint")
  expect crossed_out(tab) == [] and tab.is_visible("One fewer")
  for text in spoiled_works() {
    tab.store(:local, "work/1", text)
    tab.reload()
    expect row(tab) == [] and tab.count(css(".old-walk")) == 0 and not tab.is_visible("Hint")
  }

  press_cards(tab, [3])
  tab.reload()
  expect row(tab) == ["line"] and tab.stored_keys(:local) == ["work/1"]
}

test "a village whose entry in the album doesn't arrive has no painting, so its work is kept" {
  tab = open_tab("/?village=1")
  tab.store(:local, "album", `{"entries":[{"village":1,"walks":[[2]]}]}`)
  press_cards(tab, [3])
  tab.reload()
  expect row(tab) == ["line"]
}

test "a full browser says so, and a painting that it can't save leaves its row to send again" {
  warning = "This browser isn't saving your work, so it will be lost if you leave."
  tab = open_tab("/?village=1")
  tab.set_storage_full(true)
  press_cards(tab, [0])
  expect row(tab) == ["arch"] and tab.is_visible(warning)
  tab.set_storage_full(false)
  press_cards(tab, [1])
  expect not tab.is_visible(warning)

  tab.set_storage_full(true)
  walk_row(tab)
  expect headline(tab) == "The bridge, just like the sketch!"
  tab.reload()
  expect row(tab) == ["arch", "arch"] and headline(tab) == "The traveler wants the bridge."
}

fn warns(tab: BrowserTab) -> Bool {
  detail(tab).contains("isn't saving your work") or detail(tab).contains("Your work isn't saved")
}

test "each hint that the browser refuses says so, until a save succeeds" {
  set_time_limit(120s)
  tab = open_tab("/?village=12")
  walk_keys(tab, "a")
  tab.set_storage_full(true)
  tab.reload()
  expect not warns(tab)
  for number in 1..=5 {
    tab.click("Hint")
    expect warns(tab)
    expect detail(tab).contains(if number < 5 { "how to begin" } else { "the whole way" })
  }

  tab.set_storage_full(false)
  tab.press("backspace")
  expect not warns(tab)
  tab.reload()
  expect row(tab) == ["line", "line", "arch", "ripple"]
}

test "a wrong turn that the browser refuses says so, and so does the next walk" {
  set_time_limit(120s)
  travelers = each(1, 2)
  tab = open_tab("/?village=12&travelers={travelers}")
  press_keys(tab, "a")
  tab.set_storage_full(true)
  walk_row(tab)
  if travelers == 1 {
    expect headline(tab) == "A fine mushroom, but not the stream."
  }

  expect tab.is_visible("Start over") and warns(tab)
  press_keys(tab, "og")
  wait(2s)
  expect tab.is_visible("Hurry them along") and warns(tab)
}

test "a painting that the browser refuses says so wherever it shows, until it's saved" {
  set_time_limit(120s)
  tab = open_tab("/?village=1")
  press_keys(tab, "aa")
  tab.set_storage_full(true)
  walk_row(tab)
  expect headline(tab) == "The bridge, just like the sketch!" and warns(tab)
  tab.click("Dismiss")
  tab.set_storage_full(false)
  tab.click("Next village")
  press_keys(tab, "a")
  expect not warns(tab)
  tab.click("Previous village")
  expect headline(tab) == "The bridge, just like the sketch!" and warns(tab)
  tab.click("Paint it again")
  expect warns(tab)
  if each(true, false) {
    walk_keys(tab, "aa")
  } else {
    for _ in 0..2 { tab.click("Next village") }
    walk_keys(tab, "laa")
    for _ in 0..2 { tab.click("Previous village") }
  }

  expect not warns(tab)
  tab.reload()
  expect headline(tab) == "The bridge, just like the sketch!"
}

test "walks that end at once in three tabs each keep their own village's work or painting" {
  set_time_limit(120s)
  games: List<(Int, List<Card>)> = [(1, [0, 1]), (2, [0]), (3, [0])]
  tabs = games.map(((village, _)) => open_tab("/?village={village}"))
  for i, tab in tabs { press_cards(tab, games[i].1) }
  walk_rows_at_once(tabs)
  for tab in tabs { tab.reload() }
  expect tabs.map(tab => tab.count(css(".road"))) == [2, 0, 0]
  expect tabs.map(tab => (row(tab).size, tab.is_visible("Hint")))
    == [(2, false), (1, true), (1, true)]
}

test "each of a village's two puzzles has its own work, which damage to the other's can't reach" {
  tab = open_tab("/?village=30")
  press_keys(tab, "o")
  tab.visit("/?village=30&travelers=2")
  expect row(tab) == []
  press_keys(tab, "pa")
  tab.reload()
  expect row(tab) == ["peak", "arch"]
    and tab.stored_keys(:local).sorted() == ["work-two/30", "work/30"]

  // The work for one follows a way that doesn't bring both.
  tab.store(:local, "work-two/30", tab.stored(:local, "work/30"))
  tab.reload()
  expect row(tab) == []
  tab.visit("/?village=30")
  expect row(tab) == ["ring"]
}

// The model has a sheet open in each of two tabs, at either puzzle of village 2 or 3, and puts
// whole sheets away.
data Desk { id: PuzzleId, plan: Plan, walks: List<List<Card>> = [], is_done: Bool = false }

data Drawer { unfinished: Map<PuzzleId, Desk> = Map(), paintings: Map<PuzzleId, Desk> = Map() }

fn fresh(id: PuzzleId) -> Desk { Desk { id, plan: Plan(id.puzzle()) } }

fn Drawer.open(self, id: PuzzleId) -> Desk {
  @paintings.get(id) else @unfinished.get(id) else fresh(id)
}

// A painting opens with the whole hand.
fn Drawer.put(edit self, desk: Desk) {
  if desk.is_done {
    var plan = Plan(desk.plan.puzzle)
    expect plan.arrange(desk.plan.cards)
    @paintings[desk.id] = Desk { ..desk, plan }
  } else {
    @unfinished[desk.id] = desk
  }
}

type Move =
  | add(Card)
  | take_back
  | hint
  | cross_out
  | send
  | send_and_leave
  | reload
  | leave
  | switch
  | change_tab

fn leave(tab: BrowserTab, edit desk: Desk, drawer: Drawer) {
  tab.click(if desk.id.village == 2 { "Next village" } else { "Previous village" })
  desk = drawer.open(PuzzleId { ..desk.id, village: 5 - desk.id.village })
}

// Makes a move both on the page and in the model, if the page would offer it.
fn play(move: Move, tab: BrowserTab, edit desk: Desk, edit drawer: Drawer) {
  match move {
    :reload => {
      tab.reload()
      desk = drawer.open(desk.id)
    }
    :leave => leave(tab, edit desk, drawer)
    :switch => {
      party: Party = if desk.id.party == :one { :two } else { :one }
      tab.click(if party == :one { "One traveler" } else { "Two travelers" })
      desk = drawer.open(PuzzleId { ..desk.id, party })
    }
    _ if desk.is_done => {
      tab.click("Paint it again")
      desk = fresh(desk.id)
    }
    :add(card) if not (desk.plan.cards + desk.plan.crossed_out).has(card) => {
      press_cards(tab, [card])
      if desk.plan.arrange(desk.plan.cards + [card]) { drawer.put(desk) }
    }
    :take_back if not desk.plan.cards.is_empty() => {
      tab.press("backspace")
      expect desk.plan.arrange(copy desk.plan.cards[..desk.plan.cards.size - 1])
      drawer.put(desk)
    }
    :hint if not desk.walks.is_empty() => {
      tab.click("Hint")
      desk.plan.take_hint()
      drawer.put(desk)
    }
    :cross_out if not desk.walks.is_empty() and desk.plan.has_spare() => {
      tab.click("One fewer")
      desk.plan.cross_out()
      drawer.put(desk)
    }
    :send if tab.is_enabled(css(".primary")) and tab.is_visible("Send them off") => {
      walk_row(tab)
      desk.walks.push(desk.plan.cards)
      desk.is_done = desk.plan.arrives()
      drawer.put(desk)
    }
    :send_and_leave if tab.is_enabled(css(".primary")) and tab.is_visible("Send them off") => {
      start_walk(tab, frame_rate: 4)
      wait(2s)
      drawer.put(desk)
      leave(tab, edit desk, drawer)
    }
    else => {}
  }
}

fn expect_to_show(tab: BrowserTab, desk: Desk) {
  expect row(tab) == desk.plan.gestures().map(stroke => Text(stroke.name))
  expect tab.count(css(".old-walk")) == min(desk.walks.size, 4) * desk.plan.puzzle.errands().size
  expect tab.is_visible(css(".inscription")) == desk.is_done
  expect tab.is_visible("Hint") == (not desk.is_done and not desk.walks.is_empty())
  expect tab.is_visible("One fewer") == (tab.is_visible("Hint") and desk.plan.has_spare())
  expect crossed_out(tab) == desk.plan.crossed_out.sorted()
  expect detail(tab).contains("crosses out") == (desk.plan.shows_crossing and not desk.is_done)
  if tab.is_visible("Send them off") and not desk.plan.shows_crossing {
    expect tab.has_text(css(".detail"), "neighbor") == desk.plan.shows_hint()
  }
}

fn expect_album(tab: BrowserTab, drawer: Drawer) {
  for (party, key) in [(Party.one, "album"), (Party.two, "album-two")] {
    saved = tab.stored(:local, key) else ""
    for village in [2, 3] {
      entry = "\{\"village\":{village},\"walks\":"
      match drawer.paintings.get(PuzzleId { village, party }) {
        some(desk) => expect saved.contains(entry + json.encode(desk.walks) + "}")
        none => expect not saved.contains(entry)
      }
    }
  }
}

fn expect_as_in_the_model(moves: [Move]) {
  tabs = [open_tab("/?village=3"), open_tab("/?village=3")]
  var desks = [fresh(PuzzleId { village: 3 }), fresh(PuzzleId { village: 3 })]
  var drawer = Drawer {}
  var at = 0
  for move in moves + [:reload, :leave] {
    if move == :change_tab {
      at = 1 - at
    } else {
      play(move, tabs[at], edit desks[at], edit drawer)
    }

    expect_to_show(tabs[at], desks[at])
    expect_album(tabs[at], drawer)
  }
}

// Sending and hinting come up twice as often, so that some games get as far as a painting.
const deck: List<Move> = [
  :add(0), :add(1), :add(2), :take_back, :hint, :hint, :send, :send, :send_and_leave, :reload,
  :leave, :change_tab,
]

// Each game needs a browser of its own, so there are a few long ones.
test "whatever two tabs do, each village opens on its painting or its latest work" {
  set_time_limit(300s)
  var rng = random.new(each(1..=8))
  var moves = List<Move>()
  for _ in 0..40 { moves.push(deck[rng.below(deck.size)]) }
  expect_as_in_the_model(moves)
}

test "whatever two tabs do, neither of a village's puzzles changes the other's painting or work" {
  set_time_limit(300s)
  var rng = random.new(each(1..=4))
  with_switching = deck + [:switch, :switch]
  var moves: List<Move> = [:switch]
  for _ in 0..40 { moves.push(with_switching[rng.below(with_switching.size)]) }
  expect_as_in_the_model(moves + [:switch])
}

test "whatever two tabs do, each puzzle keeps the cards that were crossed out in its latest work" {
  set_time_limit(300s)
  var rng = random.new(each(1..=4))
  with_crossing = deck + [:switch, :cross_out, :cross_out, :cross_out]
  var moves: List<Move> = [:add(0), :send]
  for _ in 0..40 { moves.push(with_crossing[rng.below(with_crossing.size)]) }
  expect_as_in_the_model(moves)
}

// Drawn moves are seldom this lucky.
const long_games: List<List<Move>> = [
  // The later change is kept, whether it's to the row, a hint or a try. Opening isn't a change.
  [:add(0), :change_tab, :add(1), :change_tab, :reload, :send, :change_tab, :leave, :leave, :hint],
  // A row that's sent is there to send again, even if another tab had changed it.
  [:add(0), :change_tab, :add(2), :change_tab, :send_and_leave, :leave],
  // A tab that's behind can't spoil a painting, and one village's painting leaves another's work.
  [:leave, :add(1), :leave, :add(2), :send, :hint, :hint, :send, :change_tab, :add(0), :send],
  // Hints go on from where they were, and a repainting has its own.
  [:add(0), :send, :hint, :reload, :take_back, :leave, :leave, :hint, :hint, :send, :hint, :add(0)],
  // One tab paints the puzzle for two, while the other has work in hand for one, and then paints
  // it.
  [
    :add(2), :change_tab, :switch, :add(0), :add(1), :add(2), :send, :change_tab, :reload, :add(0),
    :add(1), :send, :switch,
  ],
  // A painting for one leaves the work for two, and doesn't stop more of it from being kept.
  [:switch, :add(0), :send, :switch, :add(2), :add(0), :add(1), :send, :switch, :hint],
  // Two tabs cross out different cards, and the later one's row and hand are kept together.
  [
    :add(3), :send, :change_tab, :reload, :take_back, :add(2), :cross_out, :change_tab, :cross_out,
    :change_tab, :reload, :hint,
  ],
  // What's crossed out in a repainting is dropped with it.
  [
    :add(0), :send, :cross_out, :hint, :hint, :hint, :send, :reload, :send, :add(0), :send,
    :cross_out,
  ],
]

test "longer games go as they do in the model" {
  set_time_limit(300s)
  expect_as_in_the_model(long_games[each(0..long_games.size)])
}

test "whatever is pressed, work that isn't in the storage is warned of, and saved work isn't" {
  set_time_limit(300s)
  (party, seed) = each((Party.one, 1), (Party.two, 2))
  var rng = random.new(seed)
  tab = open_tab("/?village=30&travelers={Int(party) + 1}")
  var desk = fresh(PuzzleId { village: 30, party })
  changes: List<Move> = [:add(0), :add(2), :add(3), :take_back, :hint, :cross_out, :send, :send]
  for move in [Move.add(0), Move.send] + List.filled_by(24, _ => changes[rng.below(changes.size)]) {
    is_full = rng.below(3) > 0
    tab.set_storage_full(is_full)

    // This drawer gets whatever the move had to save.
    var drawer = Drawer {}
    play(move, tab, edit desk, edit drawer)
    if desk.is_done { break }
    is_kept = tab.stored(:local, key_of(desk.id)) == json.encode(Work.of(desk.plan, desk.walks))
    if not is_kept { expect warns(tab) }
    if not is_full and drawer.unfinished.size > 0 { expect is_kept and not warns(tab) }
  }
}
