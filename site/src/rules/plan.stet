// The row of gestures that the player is arranging, with the hints and crossed-out cards that help.
import ./puzzle { Card, Puzzle, gestures_of, is_legal_row }
import ./things { Stroke }

pub type Plan {
  pub readonly puzzle: Puzzle,
  pub readonly cards: List<Card> = [],

  // The way that the last hint followed, and how many of its cards that hint laid out.
  pub readonly hinted_way: List<Card>,
  pub readonly hint_size: Int = 0,

  // The cards that are crossed out, in the order that they went, and whether the row has stayed as
  // it is since the last did.
  pub readonly crossed_out: List<Card> = [],
  pub readonly shows_crossing: Bool = false,
}
  claim is_legal_row(@cards, @puzzle.hand.size, @puzzle.room)
  claim @puzzle.is_way(@hinted_way) and 0 <= @hint_size <= @hinted_way.size

  // Before any hint, a tie goes to the way that the puzzle was seeded with.
  claim if @hint_size == 0 { @hinted_way == @puzzle.solution }

  // A crossed-out card is never in the row.
  claim every card in @cards { not @crossed_out.has(card) }

  // However many have gone, the rest still make a way.
  claim any way: List<Card> { @puzzle.is_way(way) and avoids(way, @crossed_out) }
  claim can_all_go(@crossed_out, @puzzle)
  claim if @shows_crossing { @crossed_out.size > 0 }

fn avoids(cards: [Card], crossed_out: [Card]) -> Bool {
  cards.all(card => not crossed_out.has(card))
}

// They're different cards of the hand, and leave enough to fill the row.
fn can_all_go(cards: [Card], puzzle: Puzzle) -> Bool {
  cards.is_empty() or is_legal_row(cards, puzzle.hand.size, puzzle.hand.size - puzzle.room)
}

pub fn Plan.new(take puzzle: Puzzle) -> Plan {
  claim result.hinted_way == puzzle.solution and result.hint_size == 0
  claim result.puzzle == puzzle and result.cards.is_empty() and result.crossed_out.is_empty()

  Plan { hinted_way: puzzle.solution, puzzle }
}

// Puts a plan together again from its parts. Returns none if they aren't a plan's.
pub fn Plan.checked(
  puzzle: Puzzle,
  cards: [Card],
  hinted_way: [Card],
  hint_size: Int,
  crossed_out: [Card],
  shows_crossing: Bool,
) -> Plan? {
  if not is_legal_row(cards, puzzle.hand.size, puzzle.room) { return none }
  if not puzzle.is_way(hinted_way) or not 0 <= hint_size <= hinted_way.size { return none }
  if hint_size == 0 and hinted_way != puzzle.solution { return none }
  if not can_all_go(crossed_out, puzzle) or not avoids(cards, crossed_out) { return none }
  if shows_crossing and crossed_out.is_empty() { return none }

  // The last hint's way is nearly always open, which saves a search.
  if not avoids(hinted_way, crossed_out)
      and not puzzle.ways_from([]).any(way => avoids(way, crossed_out)) {
    return none
  }

  Plan { puzzle, cards, hinted_way, hint_size, crossed_out, shows_crossing }
}

// Lays out a row that the player chose. Returns false if it isn't allowed. Only this, `take_hint`
// and `cross_out` change the row.
pub fn Plan.arrange(edit self, cards: [Card]) -> Bool {
  claim result
    == (is_legal_row(cards, @puzzle.hand.size, @puzzle.room) and avoids(cards, @crossed_out))
  claim if result { @cards == cards } else { @cards == old @cards }
  claim identical(@puzzle, old @puzzle)
  claim @hinted_way == old @hinted_way and @hint_size == old @hint_size
  claim @crossed_out == old @crossed_out
  claim @shows_crossing == (old @shows_crossing and @cards == old @cards)

  // The player is never refused a row that arrives with the cards that are left.
  claim if @is_open(cards) { result and @arrives() }

  if not is_legal_row(cards, @puzzle.hand.size, @puzzle.room) { return false }
  if not avoids(cards, @crossed_out) { return false }
  if cards != @cards { @shows_crossing = false }
  @cards = cards
  true
}

// A way is open while it needs no card that's crossed out.
fn Plan.is_open(self, way: [Card]) -> Bool { @puzzle.is_way(way) and avoids(way, @crossed_out) }

fn Plan.open_ways_from(self, beginning: [Card]) -> List<List<Card>> {
  claim every way in result { @is_open(way) }
  claim every way: List<Card> {
    if @is_open(way) and way.starts_with(beginning) { result.has(way) }
  }

  @puzzle.ways_from(beginning).filter(way => avoids(way, @crossed_out))
}

pub fn Plan.is_full(self) -> Bool { @cards.size == @puzzle.room }

pub fn Plan.gestures(self) -> List<Stroke> { gestures_of(@cards, @puzzle.hand) }

pub fn Plan.arrives(self) -> Bool {
  claim result == @puzzle.is_way(@cards)

  @puzzle.brings_everyone(@gestures())
}

// Lays out more of the open way that shares the longest beginning with the row. A tie goes to the
// way that the last hint followed, with whichever of two like cards the player has used.
pub fn Plan.take_hint(edit self) {
  // A hint never takes away a beginning from which the row could still arrive.
  claim every way: List<Card> {
    every beginning: List<Card> {
      if (old @cards).starts_with(beginning) and way.starts_with(beginning) and @is_open(way) {
        @cards.starts_with(beginning)
      }
    }
  }

  // What it lays out is the beginning of an open way, or all of one.
  claim @is_open(@hinted_way) and @hinted_way.starts_with(@cards) and @shows_hint()

  // It goes one gesture past what it kept or the last hint showed, unless the way ends there.
  claim @cards.size
    == min(max((old @cards).common_prefix(@hinted_way).size, old @hint_size) + 1, @hinted_way.size)

  // It keeps to the gestures of the last hint's way, unless another shares more with the row than
  // they do, with whichever cards they're made.
  claim every twin: List<Card> {
    if @is_open(twin)
        and gestures_of(twin, @puzzle.hand) == gestures_of(old @hinted_way, @puzzle.hand) {
      gestures_of(@hinted_way, @puzzle.hand) == gestures_of(twin, @puzzle.hand)
        or (old @cards).common_prefix(@hinted_way).size > (old @cards).common_prefix(twin).size
        or old @arrives()
    }
  }

  // A row that's already a whole way stays as it is, even if a longer way begins with it.
  claim if old @arrives() { @cards == old @cards }
  claim identical(@puzzle, old @puzzle) and @crossed_out == old @crossed_out
  claim @shows_crossing == (old @shows_crossing and @cards == old @cards)

  followed = gestures_of(@hinted_way, @puzzle.hand)
  ways = if @arrives() { [@cards] } else { @open_ways_from([]) }
  way = ways.max_by(
    it => (@cards.common_prefix(it).size, gestures_of(it, @puzzle.hand) == followed)
  ) else panic("the puzzle has no open way")
  @hint_size = min(max(@cards.common_prefix(way).size, @hint_size) + 1, way.size)
  if way[..@hint_size] != @cards { @shows_crossing = false }
  @cards = way[..@hint_size]
  @hinted_way = way
}

// Whether the row has just the gestures that the last hint laid out, and they still lead somewhere.
pub fn Plan.shows_hint(self) -> Bool {
  @hint_size > 0
    and @gestures() == gestures_of(@hinted_way[..@hint_size], @puzzle.hand)
    and (@is_open(@hinted_way) or not @open_ways_from(@cards).is_empty())
}

// Whether there are more cards left than the row has room for.
pub fn Plan.has_spare(self) -> Bool { @puzzle.hand.size - @crossed_out.size > @puzzle.room }

// Crosses out one card that the player can do without.
pub fn Plan.cross_out(edit self) {
  require @has_spare()

  // One more card goes, and those that had gone stay gone.
  claim @crossed_out.size == old @crossed_out.size + 1
  claim @crossed_out.starts_with(old @crossed_out) and @shows_crossing

  // The row loses at most that card, and the others close up in their order.
  claim @cards == (old @cards).filter(card => card != @crossed_out[@crossed_out.size - 1])

  // A beginning from which the row could arrive is still there, and it still can.
  claim every way: List<Card> {
    every beginning: List<Card> {
      if (old @cards).starts_with(beginning) and way.starts_with(beginning) and old @is_open(way) {
        @cards.starts_with(beginning)
          and any rest: List<Card> { @is_open(rest) and rest.starts_with(beginning) }
      }
    }
  }

  claim identical(@puzzle, old @puzzle)
  claim @hinted_way == old @hinted_way and @hint_size == old @hint_size

  ways = @open_ways_from([])
  kept = right_beginning(@cards, ways)
  spare = @spare_card(kept, ways)
  proof keeps_beginning(@cards, kept, spare)
  @cards = @cards.filter(card => card != spare)
  @crossed_out.push(spare)
  @shows_crossing = true
}

// As much of the row as one of these ways begins with.
fn right_beginning(row: [Card], ways: [List<Card>]) -> List<Card> {
  claim row.starts_with(result)
  claim every way in ways { row.common_prefix(way).size <= result.size }

  nearest = ways.max_by(way => row.common_prefix(way).size) else panic("the puzzle has no open way")
  row.common_prefix(nearest)
}

// A card that one of the ways with this beginning does without.
fn Plan.spare_card(self, beginning: [Card], ways: [List<Card>]) -> Card {
  claim 0 <= result < @puzzle.hand.size and not @crossed_out.has(result)
  claim any way in ways { way.starts_with(beginning) and not way.has(result) }

  List
      .filled_by(@puzzle.hand.size, card => card)
      .filter(
        card => not @crossed_out.has(card)
          and ways.any(way => way.starts_with(beginning) and not way.has(card))
      )
      .max_by(card => @ease_of_losing(card, ways))
    else panic("a way needs more cards than the row holds")
}

// Taking a card out of a row doesn't disturb a beginning that it isn't in.
proof fn keeps_beginning(row: [Card], beginning: [Card], spare: Card) {
  require row.starts_with(beginning) and not beginning.has(spare)
  claim row.filter(card => card != spare).starts_with(beginning)
}

// It's best to keep the last hint's way, then every way, and then as much of the row's front as
// can be. Ways are counted by their gestures, so that two like cards differ only in the last test.
fn Plan.ease_of_losing(self, card: Card, ways: [List<Card>]) -> (Bool, Int, Int) {
  left = Set.of(ways.filter(way => not way.has(card)).map(way => gestures_of(way, @puzzle.hand)))
  (
    left.has(gestures_of(@hinted_way, @puzzle.hand)),
    left.size,
    @cards.find(card) else (@cards.size + card),
  )
}
