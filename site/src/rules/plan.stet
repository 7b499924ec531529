// The row of gestures that the player is arranging, and the hints that help with it.
import ./puzzle { Card, Puzzle, gestures_of, is_legal_row }
import ./things { Stroke }

pub type Plan {
  pub readonly puzzle: Puzzle,
  pub readonly cards: List<Card> = [],

  // The way that the last hint followed, and how many of its cards that hint laid out.
  pub readonly hinted_way: List<Card>,
  pub readonly hint_size: Int = 0,
}
  claim is_legal_row(@cards, @puzzle.hand.size, @puzzle.room)
  claim @puzzle.is_way(@hinted_way) and 0 <= @hint_size <= @hinted_way.size

  // Before any hint, a tie goes to the way that the village was seeded with.
  claim if @hint_size == 0 { @hinted_way == @puzzle.solution }

pub fn Plan.new(take puzzle: Puzzle) -> Plan {
  claim result.hinted_way == puzzle.solution and result.hint_size == 0
  claim result.puzzle == puzzle and result.cards.is_empty()

  Plan { hinted_way: puzzle.solution, puzzle }
}

// Puts a plan together again from its parts. Returns none if they aren't a plan's.
pub fn Plan.checked(puzzle: Puzzle, cards: [Card], hinted_way: [Card], hint_size: Int) -> Plan? {
  if not is_legal_row(cards, puzzle.hand.size, puzzle.room) { return none }
  if not puzzle.is_way(hinted_way) or not 0 <= hint_size <= hinted_way.size { return none }
  if hint_size == 0 and hinted_way != puzzle.solution { return none }
  Plan { puzzle, cards, hinted_way, hint_size }
}

// The player's changes all come through here. Returns false if the new row isn't allowed.
pub fn Plan.arrange(edit self, cards: [Card]) -> Bool {
  claim result == is_legal_row(cards, @puzzle.hand.size, @puzzle.room)
  claim if result { @cards == cards } else { @cards == old @cards }
  claim identical(@puzzle, old @puzzle)
  claim @hinted_way == old @hinted_way and @hint_size == old @hint_size

  // The player is never refused the row that crosses the village.
  claim if cards == @puzzle.solution { result and @arrives() }

  if not is_legal_row(cards, @puzzle.hand.size, @puzzle.room) { return false }
  @cards = cards
  true
}

pub fn Plan.is_full(self) -> Bool { @cards.size == @puzzle.room }

pub fn Plan.gestures(self) -> List<Stroke> { gestures_of(@cards, @puzzle.hand) }

pub fn Plan.arrives(self) -> Bool {
  claim result == @puzzle.is_way(@cards)

  @puzzle.brings_everyone(@gestures())
}

// Lays out more of the way that shares the longest beginning with the row. A tie goes to the way
// that the last hint followed, with whichever of two like cards the player has used.
pub fn Plan.take_hint(edit self) {
  // A hint never takes away a beginning from which the traveler could still arrive.
  claim every way: List<Card> {
    every beginning: List<Card> {
      if (old @cards).starts_with(beginning)
          and way.starts_with(beginning)
          and @puzzle.is_way(way) {
        @cards.starts_with(beginning)
      }
    }
  }

  // What it lays out is the beginning of a way, or all of one.
  claim @puzzle.is_way(@hinted_way) and @hinted_way.starts_with(@cards) and @shows_hint()

  // It goes one gesture past what it kept or the last hint showed, unless the way ends there.
  claim @cards.size
    == min(max((old @cards).common_prefix(@hinted_way).size, old @hint_size) + 1, @hinted_way.size)

  // It keeps to the gestures of the last hint's way, unless another shares more with the row than
  // they do, with whichever cards they're made.
  claim every twin: List<Card> {
    if @puzzle.is_way(twin)
        and gestures_of(twin, @puzzle.hand) == gestures_of(old @hinted_way, @puzzle.hand) {
      gestures_of(@hinted_way, @puzzle.hand) == gestures_of(twin, @puzzle.hand)
        or (old @cards).common_prefix(@hinted_way).size > (old @cards).common_prefix(twin).size
        or old @arrives()
    }
  }

  // A row that's already a whole way stays as it is, even if a longer way begins with it.
  claim if old @arrives() { @cards == old @cards }
  claim identical(@puzzle, old @puzzle)

  followed = gestures_of(@hinted_way, @puzzle.hand)
  ways = if @arrives() { [@cards] } else { @puzzle.ways_from([]) }
  way = ways.max_by(
    it => (@cards.common_prefix(it).size, gestures_of(it, @puzzle.hand) == followed)
  ) else panic("the village has no way across")
  @hint_size = min(max(@cards.common_prefix(way).size, @hint_size) + 1, way.size)
  @cards = way[..@hint_size]
  @hinted_way = way
}

// Whether the row has just the gestures that the last hint laid out.
pub fn Plan.shows_hint(self) -> Bool {
  @hint_size > 0 and @gestures() == gestures_of(@hinted_way[..@hint_size], @puzzle.hand)
}
