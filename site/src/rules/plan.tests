import ./first_village { first_puzzle }
import ./puzzle { Party }
import ./seeding { VillageNumber, last_village, puzzle_for }

test "a row can't be too long, repeat a card, or use one that isn't in the hand" {
  var plan = Plan(first_puzzle)
  expect plan.arrange([2]) and not plan.is_full()
  expect plan.arrange([2, 0]) and plan.is_full()
  expect not plan.arrange([0, 1, 2])
  expect not plan.arrange([0, 0])
  expect not plan.arrange([4])
  expect not plan.arrange([-1])
  expect plan.gestures() == [:ripple, :arch]
}

test "only the two arches cross the first village" {
  (first, second) = (each(0..4), each(0..4))
  var plan = Plan(first_puzzle)
  expect plan.arrange([first, second]) == (first != second)
  expect plan.arrives() == (first + second == 1)
}

fn crossed_strokes(plan: Plan) -> List<Stroke> { gestures_of(plan.crossed_out, plan.puzzle.hand) }

// Village 30's hand is arch, arch, line, line, ring, peak, and its way is ring, line, peak, arch,
// arch.
test "of two like cards, one that isn't in the row goes first, and otherwise the later one" {
  cases: List<(List<Card>, Card, List<Card>)> = [
    ([2, 0], 3, [2, 0]),
    ([3, 0], 2, [3, 0]),
    ([2, 3, 0], 3, [2, 0]),
    ([4, 3, 5, 2, 0], 2, [4, 3, 5, 0]),
  ]
  (row, gone, left) = each(cases)
  var plan = Plan(puzzle_for(30))
  expect plan.arrange(row)
  plan.cross_out()
  expect plan.crossed_out == [gone] and plan.cards == left and not plan.has_spare()
  expect not plan.arrange([gone]) and plan.cards == left
}

// Village 3's hand is arch, arch, line, ring, and line or ring and then both arches will cross it.
test "the way that the player has begun stays open, and hints forget the one that was closed" {
  var plan = Plan(puzzle_for(3))
  plan.take_hint()
  expect plan.gestures() == [:line] and plan.arrange([3])
  plan.cross_out()
  expect crossed_strokes(plan) == [:line] and plan.cards == [3] and plan.arrange([])
  plan.take_hint()
  expect plan.gestures() == [:ring, :arch]
}

test "if the row favors neither way, the last hint's stays open" {
  var plan = Plan(puzzle_for(3))
  expect plan.arrange([3])
  plan.take_hint()
  expect plan.arrange([0, 2])
  plan.cross_out()
  expect crossed_strokes(plan) == [:line] and plan.cards == [0]
}

// The model of hints and crossing out follows README.md. It knows only strokes, and nothing of
// which card has which. It has the strokes that are left, and the open ways.
data Model { hand: List<Stroke>, ways: List<List<Stroke>>, followed: List<Stroke>, shown: Int = 0 }

fn model_ways(puzzle: Puzzle, row: [Stroke]) -> List<List<Stroke>> {
  var ways = List<List<Stroke>>()
  if puzzle.errands()
      .all(it => puzzle.village.starting_at(it.start).destination(row) == it.goal.at) {
    ways.push(row)
  }

  if row.size == puzzle.room { return ways }
  for stroke in Stroke.all {
    if row.count(it => it == stroke) < puzzle.hand.count(it => it == stroke) {
      ways.append(model_ways(puzzle, row + [stroke]))
    }
  }

  ways
}

fn Model.new(puzzle: Puzzle) -> Model {
  Model {
    hand: puzzle.hand,
    ways: model_ways(puzzle, []),
    followed: gestures_of(puzzle.solution, puzzle.hand),
  }
}

fn Model.without(self, stroke: Stroke) -> Model {
  var hand = copy @hand
  _ = hand.remove(hand.find(stroke) else panic("that stroke has gone already"))
  ways = @ways.filter(way => way.count(it => it == stroke) <= hand.count(it => it == stroke))
  Model { ..self, hand, ways }
}

fn Model.right_beginning(self, row: [Stroke]) -> List<Stroke> {
  var kept: List<Stroke> = row
  while not @ways.any(way => way.starts_with(kept)) { _ = kept.pop() else panic("no way is open") }
  kept
}

fn Model.expect_crossing(edit self, edit plan: Plan) {
  (cards, row) = (plan.cards, plan.gestures())
  kept = @right_beginning(row)
  allowed = @hand.filter(it => @without(it).ways.any(way => way.starts_with(kept)))
  merits = allowed.map(
    it => (
      @without(it).ways.has(@followed),
      @without(it).ways.size,
      row.count(other => other == it) < @hand.count(other => other == it),
    )
  )

  plan.cross_out()
  card = plan.crossed_out[plan.crossed_out.size - 1]
  stroke = plan.puzzle.hand[card]
  merit = merits[allowed.find(stroke) else panic("that stroke was needed")]
  expect merit == merits.max() and cards.has(card) == not merit.2
  expect plan.cards == cards.filter(it => it != card) and plan.gestures().starts_with(kept)
  expect plan.shows_crossing
  self = @without(stroke)
}

fn Model.expect_hint(edit self, edit plan: Plan) {
  (cards, kept) = (plan.cards, @right_beginning(plan.gestures()))
  if not (@ways.has(@followed) and @followed.starts_with(kept)) {
    @followed = @ways.filter(way => way.starts_with(kept))[0]
  }

  @shown = min(max(@shown, kept.size) + 1, @followed.size)
  plan.take_hint()
  expect plan.gestures() == @followed[..@shown] and plan.shows_hint()
  expect plan.cards.starts_with(cards[..kept.size])
  expect plan.is_full() == plan.arrives()
}

fn Model.expect_to_match(self, plan: Plan) {
  row = plan.gestures()
  expect plan.has_spare() == (@hand.size > plan.puzzle.room)
  expect not plan.cards.any(card => plan.crossed_out.has(card))
  expect plan.shows_hint()
    == (@shown > 0 and row == @followed[..@shown] and @right_beginning(row) == row)
}

// A player begins one of the ways, with either of two like cards, and then strays from it.
type Few = Int where 0 <= it <= 5
data Attempt { way: Few, right: Few, astray: List<Stroke>, takes_last_card: Bool }
type Attempts = List<Attempt> where 1 <= it.size <= 4

fn Attempt.row(self, puzzle: Puzzle, ways: [List<Stroke>]) -> List<Card> {
  var cards = List<Card>()
  for stroke in ways[@way % ways.size].first_items(@right) + @astray {
    alike = List
      .filled_by(puzzle.hand.size, card => card)
      .filter(card => puzzle.hand[card] == stroke and not cards.has(card))
    cards.push((if @takes_last_card { alike.last() } else { alike.first() }) else continue)
  }

  cards.first_items(puzzle.room)
}

type Step = lay_out(Attempt) | hint | cross_out
type Steps = List<Step> where it.size <= 10

fn expect_as_in_the_model(puzzle: Puzzle, steps: [Step]) {
  var plan = Plan(puzzle), model = Model(puzzle)
  ways = copy model.ways
  for step in steps {
    match step {
      :lay_out(attempt) =>
        expect plan.arrange(attempt.row(puzzle, ways).filter(it => not plan.crossed_out.has(it)))
      :hint => model.expect_hint(edit plan)
      :cross_out => if plan.has_spare() { model.expect_crossing(edit plan) }
    }

    model.expect_to_match(plan)
  }
}

fn begin(way: Few, right: Few, takes_last_card: Bool = true) -> Step {
  :lay_out(Attempt { way, right, astray: [], takes_last_card })
}

test "hints agree with a plain model" (number: VillageNumber, attempts: Attempts) {
  set_time_limit(120s)
  expect_as_in_the_model(puzzle_for(number), attempts.flat_map(it => [Step.lay_out(it), :hint]))
}

test "hints follow a player who changes from one way to the other, at any point" {
  set_time_limit(120s)
  puzzle = puzzle_for(each(3, 17))
  expect model_ways(puzzle, []).size == 2
  way = each(0, 1)
  for first in 0..=3 {
    for second in 0..=3 {
      rows = [begin(way, first), begin(1 - way, second, takes_last_card: false), begin(way, 0)]
      expect_as_in_the_model(puzzle, rows.flat_map(row => [row, :hint]))
    }
  }
}

test "crossing out agrees with a plain model" (number: VillageNumber, party: Party, steps: Steps) {
  set_time_limit(240s)
  expect_as_in_the_model(puzzle_for(number, party: party), steps)
}

// No hand has more than four cards to spare.
test "in every puzzle, a player who turns from a hint to the other way can cross out and arrive" {
  set_time_limit(600s)
  puzzle = puzzle_for(each(1..=last_village), party: each(Party.one, Party.two))
  expect puzzle.room < puzzle.hand.size <= puzzle.room + 4
  expect_as_in_the_model(
    puzzle,
    [:hint, begin(1, 4)] + List.filled(4, Step.cross_out) + [begin(0, 1), :hint],
  )
}
