// The row of gestures that the player is arranging.
import ./puzzle { Card, Puzzle, gestures_of, is_legal_row }
import ./things { Stroke }

pub type Plan { pub readonly puzzle: Puzzle, pub readonly cards: List<Card> = [] }
  claim is_legal_row(@cards, @puzzle.hand.size, @puzzle.room)

pub fn Plan.new(take puzzle: Puzzle) -> Plan { Plan { puzzle } }

// Every change to the row comes through here. Returns false if the new row isn't allowed.
pub fn Plan.arrange(edit self, cards: [Card]) -> Bool {
  claim result == is_legal_row(cards, @puzzle.hand.size, @puzzle.room)
  claim if result { @cards == cards } else { @cards == old @cards }
  claim identical(@puzzle, old @puzzle)

  // The player is never refused the row that crosses the village.
  claim if cards == @puzzle.solution { result and @arrives() }

  if not is_legal_row(cards, @puzzle.hand.size, @puzzle.room) { return false }
  @cards = cards
  true
}

pub fn Plan.is_full(self) -> Bool { @cards.size == @puzzle.room }

pub fn Plan.gestures(self) -> List<Stroke> { gestures_of(@cards, @puzzle.hand) }

pub fn Plan.arrives(self) -> Bool { @puzzle.village.destination(@gestures()) == @puzzle.goal.at }
