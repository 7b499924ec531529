// A puzzle is a village, a place in it for each traveler to reach, and the gestures to spend.
import ./sight { Point }
import ./things { Stroke }
import ./village { Landmark, Leg, Village }

// A card is one gesture of a hand, named by its position there.
pub type Card = Int

// How many travelers a puzzle has. Ask this, rather than count errands or look for a friend.
pub type Party = one | two

// Where there's a list with an item for each of them, it's in this order.
pub table Role | label: Str {
  traveler     | "Traveler"
  friend       | "Friend"
}

// Where someone begins, and what's in their sketch.
pub data Errand { start: Point, goal: Landmark }

// Other files can only get a Puzzle from Puzzle.checked, so every one comes with a way across.
pub type Puzzle {
  pub readonly village: Village,
  pub readonly goal: Landmark,

  // In a puzzle for two, a friend watches the same gestures.
  pub readonly friend: Errand?,
  pub readonly hand: List<Stroke>,
  pub readonly room: Int,
  pub readonly solution: List<Card>,
}
  claim is_legal_row(@solution, @hand.size, @room)
  claim @village.destination(gestures_of(@solution, @hand)) == @goal.at
  claim @village.landmarks.has(@goal) and @goal.at != @village.start
  claim if @friend is some(friend) {
    is_second_errand(friend, @village, @goal)
      and @village.starting_at(friend.start).destination(gestures_of(@solution, @hand))
        == friend.goal.at
  }

// A friend begins at one thing and wants another, which isn't the one that the traveler wants.
fn is_second_errand(errand: Errand, village: Village, first_goal: Landmark) -> Bool {
  village.landmarks.any(it => it.at == errand.start)
    and village.landmarks.has(errand.goal)
    and errand.goal.at != errand.start
    and errand.goal.at != first_goal.at
}

fn Errand.is_done_by(self, gestures: [Stroke], village: Village) -> Bool {
  village.starting_at(@start).destination(gestures) == @goal.at
}

// A row has room for only so many cards, which come from the hand and are each used once.
pub fn is_legal_row(cards: [Card], hand_size: Int, room: Int) -> Bool {
  spec are_from_hand = every card in cards { 0 <= card < hand_size }
  spec are_different = every later in 0..cards.size {
    every earlier in 0..later { cards[earlier] != cards[later] }
  }

  claim result == (cards.size <= room and are_from_hand and are_different)

  cards.size <= room
    and cards.all(card => 0 <= card < hand_size and cards.count(it => it == card) == 1)
}

pub fn gestures_of(cards: [Card], hand: [Stroke]) -> List<Stroke> {
  require cards.all(card => 0 <= card < hand.size)
  claim result.size == cards.size and every i, card in cards { result[i] == hand[card] }

  cards.map(card => hand[card])
}

pub fn unused_card(hand: [Stroke], used: [Card], stroke: Stroke) -> Card? {
  claim if result is some(card) { hand.get(card) == stroke and not used.has(card) }
  claim if result is none {
    every card, it in hand { it != stroke or used.has(card) }
  }

  for card, it in hand {
    if it == stroke and not used.has(card) { return card }
  }

  none
}

// Returns none unless the solution works. The row gets just enough room for it.
pub fn Puzzle.checked(
  village: Village,
  goal: Landmark,
  hand: [Stroke],
  solution: [Card],
  friend: Errand? = none,
) -> Puzzle? {
  claim (result is not none)
    == (is_legal_row(solution, hand.size, solution.size)
      and village.landmarks.has(goal)
      and goal.at != village.start
      and village.destination(gestures_of(solution, hand)) == goal.at
      and (if friend is some(errand) {
        is_second_errand(errand, village, goal)
          and errand.is_done_by(gestures_of(solution, hand), village)
      } else {
        true
      }))

  claim if result is some(puzzle) {
    puzzle.village == village
      and puzzle.goal == goal
      and puzzle.friend == friend
      and puzzle.hand == hand
      and puzzle.solution == solution
      and puzzle.room == solution.size
  }

  if not is_legal_row(solution, hand.size, solution.size) { return none }
  if not village.landmarks.has(goal) or goal.at == village.start { return none }
  if village.destination(gestures_of(solution, hand)) != goal.at { return none }
  if friend is some(errand) {
    if not is_second_errand(errand, village, goal) { return none }
    if not errand.is_done_by(gestures_of(solution, hand), village) { return none }
  }

  Puzzle { village, goal, friend, hand, room: solution.size, solution }
}

pub fn Puzzle.party(self) -> Party {
  if @friend is none { :one } else { :two }
}

// The traveler's errand, and then any friend's.
pub fn Puzzle.errands(self) -> List<Errand> {
  first = Errand { start: @village.start, goal: @goal }
  if @friend is some(friend) { [first, friend] } else { [first] }
}

// A route is the legs that one traveler walks. They're in the order of the errands.
pub fn Puzzle.routes(self, gestures: [Stroke]) -> List<List<Leg>> {
  claim result.size == @errands().size

  // Each follows every gesture from their own place, and the other has no say in what they pick.
  claim every who, legs in result {
    legs.size == gestures.size and every i, leg in legs {
      leg.stroke == gestures[i]
        and leg.from == (if i == 0 { @errands()[who].start } else { legs[i - 1].end() })
        and leg.found == @village.pick(leg.from, leg.stroke)
    }
  }

  @errands().map(errand => @village.starting_at(errand.start).walk(gestures))
}

pub fn Puzzle.brings_everyone(self, gestures: [Stroke]) -> Bool {
  // It's no arrival if either is anywhere else after the last gesture, even at the other's goal.
  claim result
    == (gestures.size > 0 and every who, legs in @routes(gestures) {
      legs[gestures.size - 1].end() == @errands()[who].goal.at
    })

  if @village.destination(gestures) != @goal.at { return false }
  friend = @friend else return true
  friend.is_done_by(gestures, @village)
}

// A way is any row from the hand that fits and arrives. The solution needn't be the only one.
pub fn Puzzle.is_way(self, cards: [Card]) -> Bool {
  is_legal_row(cards, @hand.size, @room) and @brings_everyone(gestures_of(cards, @hand))
}

// Every way that begins with these cards.
pub fn Puzzle.ways_from(self, beginning: [Card]) -> List<List<Card>> {
  claim every way in result { @is_way(way) }
  claim every way: List<Card> {
    if @is_way(way) and way.starts_with(beginning) { result.has(way) }
  }

  var ways = List<List<Card>>()
  if not is_legal_row(beginning, @hand.size, @room) { return ways }
  if @is_way(beginning) { ways.push(beginning) }
  for card in 0..@hand.size {
    invariant every way: List<Card> {
      if @is_way(way) and way.starts_with(beginning) {
        ways.has(way) or (way.size > beginning.size and way[beginning.size] >= card)
      }
    }

    ways.append(@ways_from(beginning + [card]))
  }

  ways
}
