import ./first_village { first_puzzle }
import ./seeding { VillageNumber, puzzle_for }

test "a row can't be too long, repeat a card, or use one that isn't in the hand" {
  var plan = Plan(first_puzzle)
  expect plan.arrange([2]) and not plan.is_full()
  expect plan.arrange([2, 0]) and plan.is_full()
  expect not plan.arrange([0, 1, 2])
  expect not plan.arrange([0, 0])
  expect not plan.arrange([4])
  expect not plan.arrange([-1])
  expect plan.gestures() == [:ripple, :arch]
}

test "only the two arches cross the first village" {
  (first, second) = (each(0..4), each(0..4))
  var plan = Plan(first_puzzle)
  expect plan.arrange([first, second]) == (first != second)
  expect plan.arrives() == (first + second == 1)
}

test "there's no puzzle without a solution that works" {
  (village, goal, hand) = (first_puzzle.village, first_puzzle.goal, first_puzzle.hand)
  expect Puzzle.checked(village, goal, hand, [1, 0]) is not none
  expect Puzzle.checked(village, goal, hand, [0]) is none
  expect Puzzle.checked(village, goal, hand, [0, 0]) is none
}

// The model of hints knows only strokes, and nothing of which card has which.
fn model_ways(puzzle: Puzzle, row: [Stroke]) -> List<List<Stroke>> {
  var ways = List<List<Stroke>>()
  if puzzle.village.destination(row) == puzzle.goal.at { ways.push(row) }
  if row.size == puzzle.room { return ways }
  for stroke in Stroke.all {
    if row.count(it => it == stroke) < puzzle.hand.count(it => it == stroke) {
      ways.append(model_ways(puzzle, row + [stroke]))
    }
  }

  ways
}

// Lays out each row in turn, and compares the hint that it gets with the model's.
fn expect_hints(puzzle: Puzzle, ways: [List<Stroke>], rows: [List<Card>]) {
  var plan = Plan(puzzle)
  var followed = gestures_of(puzzle.solution, puzzle.hand), shown = 0
  for row in rows {
    expect plan.arrange(row)
    var kept = plan.gestures()
    expect plan.shows_hint() == (shown > 0 and kept == followed[..shown])
    while not ways.any(way => way.starts_with(kept)) { _ = kept.pop() }
    if not followed.starts_with(kept) { followed = ways.filter(way => way.starts_with(kept))[0] }
    shown = max(shown, kept.size)
    if shown < followed.size { shown += 1 }

    plan.take_hint()
    expect plan.gestures() == followed[..shown] and plan.shows_hint()
    expect plan.cards.starts_with(row[..kept.size])
    expect plan.is_full() == plan.arrives()
  }
}

// A player begins one of the ways, with either of two like cards, and then strays from it.
type Few = Int where 0 <= it <= 5
data Attempt { way: Few, right: Few, astray: List<Stroke>, takes_last_card: Bool }
type Attempts = List<Attempt> where 1 <= it.size <= 4

fn Attempt.row(self, puzzle: Puzzle, ways: [List<Stroke>]) -> List<Card> {
  var cards = List<Card>()
  for stroke in ways[@way % ways.size].first_items(@right) + @astray {
    alike = List
      .filled_by(puzzle.hand.size, card => card)
      .filter(card => puzzle.hand[card] == stroke and not cards.has(card))
    cards.push((if @takes_last_card { alike.last() } else { alike.first() }) else continue)
  }

  cards.first_items(puzzle.room)
}

test "hints agree with a plain model" (number: VillageNumber, attempts: Attempts) {
  set_time_limit(120s)
  puzzle = puzzle_for(number)
  ways = model_ways(puzzle, [])
  expect_hints(puzzle, ways, attempts.map(it => it.row(puzzle, ways)))
}

test "hints follow a player who changes from one way to the other, at any point" {
  set_time_limit(120s)
  puzzle = puzzle_for(each(3, 17))
  ways = model_ways(puzzle, [])
  expect ways.size == 2
  way = each(0, 1)
  for first in 0..=3 {
    for second in 0..=3 {
      begun = Attempt { way, right: first, astray: [], takes_last_card: true }
      changed = Attempt { way: 1 - way, right: second, astray: [], takes_last_card: false }
      expect_hints(puzzle, ways, [begun.row(puzzle, ways), changed.row(puzzle, ways), []])
    }
  }
}
