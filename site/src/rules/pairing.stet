// Finds a village's puzzle for two. The search here only proposes, and Puzzle.checked decides.
import ./puzzle { Card, Errand, Puzzle, gestures_of, unused_card }
import ./things { Stroke }
import ./village { Village }

// A place is a position in the village's landmarks, or one past them for the start.
type Place = Int

// Where each gesture leads from each place. A shrug leads back to the same place.
type Moves = List<List<Place>>

fn moves_in(village: Village) -> Moves {
  places = village.landmarks.map(it => it.at) + [village.start]
  places.map(
    from => Stroke.all.map(
      stroke => places.find(village.pick(from, stroke)?.at else from)
        else panic("the traveler has left the village")
    )
  )
}

// Where the friend begins and the two of them end, with all the shortest rows that lead there.
data Choice { home: Place, goals: (Place, Place), ways: List<List<Card>> }

pub fn for_two(usual: Puzzle) -> Puzzle? {
  village = usual.village
  moves = moves_in(village)
  var choices = List<Choice>()
  for home in 0..village.landmarks.size { choices.append(choices_from(home, usual, moves)) }
  choices.retain(it => is_fair(it, usual))
  room = try choices.map(it => it.ways[0].size).max()
  longest = choices.filter(it => it.ways[0].size == room).sorted_by(it => (it.home, it.goals))
  choice = longest.first_where(it => needs_trees(it, usual)) else longest[0]
  Puzzle.checked(
    village,
    village.landmarks[choice.goals.0],
    usual.hand,
    choice.ways[0],
    friend: Errand {
      start: village.landmarks[choice.home].at,
      goal: village.landmarks[choice.goals.1],
    },
  )
}

// A row that the search has tried, and where it leads.
data TriedRow { cards: List<Card>, ends: (Place, Place) }

// Tries every row that fits, with the shortest first.
fn choices_from(home: Place, usual: Puzzle, moves: Moves) -> List<Choice> {
  var rows: List<TriedRow> = [TriedRow { cards: [], ends: (usual.village.landmarks.size, home) }]
  var choices = Map<(Place, Place), Choice>()
  var next = 0
  while next < rows.size {
    row = rows[next]
    next += 1
    edit choice = choices.get_or_insert(row.ends, Choice { home, goals: row.ends, ways: [] })

    if choice.ways.all(way => way.size == row.cards.size) { choice.ways.push(row.cards) }
    if row.cards.size == usual.room { continue }
    for stroke in Stroke.all {
      card = unused_card(usual.hand, row.cards, stroke) else continue
      ends = (moves[row.ends.0][Int(stroke)], moves[row.ends.1][Int(stroke)])
      rows.push(TriedRow { cards: row.cards + [card], ends })
    }
  }

  choices.values()
}

fn is_fair(choice: Choice, usual: Puzzle) -> Bool {
  (first, friend) = choice.goals
  goal = usual.village.landmarks.get(first) else return false
  first != friend and goal != usual.goal and friend != choice.home and choice.ways.size <= 2
}

// Whether none of its ways would arrive if the groves were gone.
fn needs_trees(choice: Choice, usual: Puzzle) -> Bool {
  bare = Village { ..usual.village, groves: [] }
  choice.ways
    .map(way => gestures_of(way, usual.hand))
    .all(
      row => bare.destination(row) != bare.landmarks[choice.goals.0].at
        or bare.starting_at(bare.landmarks[choice.home].at).destination(row)
          != bare.landmarks[choice.goals.1].at
    )
}
