// A puzzle is a village, a place to reach in it, and the gestures that there are to spend.
import ./things { Stroke }
import ./village { Landmark, Village }

// A card is one gesture of a hand, named by its position there.
pub type Card = Int

// Other files can only get a Puzzle from Puzzle.checked, so every one comes with a way across.
pub type Puzzle {
  pub readonly village: Village,
  pub readonly goal: Landmark,
  pub readonly hand: List<Stroke>,
  pub readonly room: Int,
  pub readonly solution: List<Card>,
}
  claim is_legal_row(@solution, @hand.size, @room)
  claim @village.destination(gestures_of(@solution, @hand)) == @goal.at
  claim @village.landmarks.has(@goal) and @goal.at != @village.start

// A row has room for only so many cards, which come from the hand and are each used once.
pub fn is_legal_row(cards: [Card], hand_size: Int, room: Int) -> Bool {
  spec are_from_hand = every card in cards { 0 <= card < hand_size }
  spec are_different = every later in 0..cards.size {
    every earlier in 0..later { cards[earlier] != cards[later] }
  }

  claim result == (cards.size <= room and are_from_hand and are_different)

  cards.size <= room
    and cards.all(card => 0 <= card < hand_size and cards.count(it => it == card) == 1)
}

pub fn gestures_of(cards: [Card], hand: [Stroke]) -> List<Stroke> {
  require cards.all(card => 0 <= card < hand.size)
  claim result.size == cards.size and every i, card in cards { result[i] == hand[card] }

  cards.map(card => hand[card])
}

pub fn unused_card(hand: [Stroke], used: [Card], stroke: Stroke) -> Card? {
  claim if result is some(card) { hand.get(card) == stroke and not used.has(card) }
  claim if result is none {
    every card, it in hand { it != stroke or used.has(card) }
  }

  for card, it in hand {
    if it == stroke and not used.has(card) { return card }
  }

  none
}

// Returns none unless the solution works. The row gets just enough room for it.
pub fn Puzzle.checked(
  village: Village,
  goal: Landmark,
  hand: [Stroke],
  solution: [Card],
) -> Puzzle? {
  claim (result is not none)
    == (is_legal_row(solution, hand.size, solution.size)
      and village.landmarks.has(goal)
      and goal.at != village.start
      and village.destination(gestures_of(solution, hand)) == goal.at)
  claim if result is some(puzzle) {
    puzzle.village == village
      and puzzle.goal == goal
      and puzzle.hand == hand
      and puzzle.solution == solution
      and puzzle.room == solution.size
  }

  if not is_legal_row(solution, hand.size, solution.size) { return none }
  if not village.landmarks.has(goal) or goal.at == village.start { return none }
  if village.destination(gestures_of(solution, hand)) != goal.at { return none }
  Puzzle { village, goal, hand, room: solution.size, solution }
}

// A way is any row from the hand that fits and arrives. The solution needn't be the only one.
pub fn Puzzle.is_way(self, cards: [Card]) -> Bool {
  is_legal_row(cards, @hand.size, @room)
    and @village.destination(gestures_of(cards, @hand)) == @goal.at
}

// Every way that begins with these cards.
pub fn Puzzle.ways_from(self, beginning: [Card]) -> List<List<Card>> {
  claim every way in result { @is_way(way) }
  claim every way: List<Card> {
    if @is_way(way) and way.starts_with(beginning) { result.has(way) }
  }

  var ways = List<List<Card>>()
  if not is_legal_row(beginning, @hand.size, @room) { return ways }
  if @is_way(beginning) { ways.push(beginning) }
  for card in 0..@hand.size {
    invariant every way: List<Card> {
      if @is_way(way) and way.starts_with(beginning) {
        ways.has(way) or (way.size > beginning.size and way[beginning.size] >= card)
      }
    }

    ways.append(@ways_from(beginning + [card]))
  }

  ways
}
