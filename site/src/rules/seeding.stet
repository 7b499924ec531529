// Turns a village's number into its puzzles. The search here only proposes, and Puzzle.checked
// decides.
import random { Rng }
import ./first_village { first_puzzle }
import ./layout
import ./pairing
import ./puzzle { Card, Party, Puzzle, unused_card }
import ./sight { Point }
import ./things { Stroke, Thing, marks }
import ./village { Village }

pub const last_village = 999
pub type VillageNumber = Int where 1 <= it <= last_village

// Every village has a puzzle for one traveler, and another for two.
pub data PuzzleId { village: VillageNumber, party: Party = :one }

pub fn PuzzleId.puzzle(self) -> Puzzle { puzzle_for(@village, party: @party) }

data Difficulty { strokes: Int, landmarks: Int, groves: Int, room: Int, hand: Int }

table difficulty_of(number: VillageNumber) -> Difficulty {
  1..=2  => Difficulty { strokes: 3, landmarks: 7, groves: 1, room: 2, hand: 3 }
  3..=4  => Difficulty { strokes: 4, landmarks: 9, groves: 2, room: 3, hand: 4 }
  5..=6  => Difficulty { strokes: 5, landmarks: 11, groves: 2, room: 3, hand: 5 }
  7..=11 => Difficulty { strokes: 6, landmarks: 12, groves: 3, room: 4, hand: 6 }
  else   => Difficulty { strokes: 6, landmarks: 14, groves: 3, room: 5, hand: 6 }
}

// Tests show that the searches never come up empty.
pub fn puzzle_for(number: VillageNumber, party: Party = :one) -> Puzzle {
  if party == :two {
    return pairing.for_two(puzzle_for(number)) else panic("the village has no puzzle for two")
  }

  if number == 1 { first_puzzle } else { search(number) else panic("the search found no village") }
}

fn search(number: VillageNumber) -> Puzzle? {
  difficulty = difficulty_of(number)
  known = Thing.all.filter(thing => marks(thing).all(it => Int(it.stroke) < difficulty.strokes))
  var rng = random.new(number)
  for _ in 0..100 {
    things = rng.sample(known, difficulty.landmarks)
    village = layout.scatter(edit rng, things, difficulty.groves)
    for _ in 0..8 {
      hand = deal(edit rng, village, difficulty.hand)
      if pose(village, hand, difficulty.room) is some(puzzle) { return puzzle }
    }
  }

  none
}

// Every card means something in this village, and no stroke is dealt more than twice.
fn deal(edit rng: Rng, village: Village, size: Int) -> List<Stroke> {
  strokes = Stroke.all.filter(stroke => village.landmarks.any(it => it.thing.has_shape(stroke)))
  deck = strokes + strokes
  rng.sample(deck, min(size, deck.size)).sorted_by(stroke => Int(stroke))
}

// A row that the search has tried, and where it leads.
data TriedRow { cards: List<Card>, end: Point }

// Looks for a goal that takes the whole row to reach, in no more than two ways. Miming it straight
// away has to lead to something else.
fn pose(village: Village, hand: [Stroke], room: Int) -> Puzzle? {
  rows = all_rows(village, hand, room)
  for goal in village.landmarks {
    ways = rows.filter(row => row.end == goal.at)
    shortest = ways.first() else continue
    has_decoy = hand.any(
      stroke => goal.thing.has_shape(stroke) and village.pick(village.start, stroke) is not none
    )
    if shortest.cards.size == room and ways.size <= 2 and has_decoy {
      return Puzzle.checked(village, goal, hand, shortest.cards)
    }
  }

  none
}

// Every row in which each gesture finds something, with the shortest first.
fn all_rows(village: Village, hand: [Stroke], room: Int) -> List<TriedRow> {
  var rows: List<TriedRow> = [TriedRow { cards: [], end: village.start }]
  var next = 0
  while next < rows.size and rows[next].cards.size < room {
    row = rows[next]
    next += 1
    for stroke in Stroke.all {
      card = unused_card(hand, row.cards, stroke) else continue
      found = village.pick(row.end, stroke) else continue
      rows.push(TriedRow { cards: row.cards + [card], end: found.at })
    }
  }

  rows
}
