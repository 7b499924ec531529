import codec
import sha256
import ./model { matches_in_sight, viewpoints }
import ./seeding { VillageNumber, last_village, puzzle_for }
import ./sight { Point }

fn summary(number: VillageNumber) -> Text {
  puzzle = puzzle_for(number, party: :two)
  friend = puzzle.friend else panic("there's no friend")
  home = puzzle.village.landmarks.filter(it => it.at == friend.start)[0]
  solution = gestures_of(puzzle.solution, puzzle.hand).map(it => it.name).join(" ")
  "from {home.thing.name}, to {puzzle.goal.thing.name} and {friend.goal.thing.name}, by {solution}"
}

test summary {
  3   => "from mushroom, to banner and parasol, by arch arch line"
  12  => "from pine, to gong and lantern, by arch ripple ripple ring"
  30  => "from pine, to pumpkin and gate, by peak arch line line ring"
  103 => "from gong, to scarecrow and stream, by ring ripple line line"
  379 => "from mushroom, to gong and lantern, by arch arch curl ring"
}

// The model follows README.md's rules for choosing a puzzle for two. It has the plain traveler, and
// knows no cards.
type Steps = Map<(Point, Stroke), Point>

fn steps_in(village: Village) -> Steps {
  var steps = Steps()
  for from in viewpoints(village) {
    for stroke in Stroke.all {
      steps[(from, stroke)] = matches_in_sight(village, from, stroke).first()?.at else from
    }
  }

  steps
}

fn end_of(row: [Stroke], start: Point, steps: Steps) -> Point {
  var at = start
  for stroke in row {
    at = steps.get((at, stroke)) else panic("there's no such place")
  }

  at
}

fn rows_from(row: [Stroke], usual: Puzzle) -> List<List<Stroke>> {
  var rows: List<List<Stroke>> = [row]
  for stroke in Stroke.all {
    if row.size < usual.room
        and row.count(it => it == stroke) < usual.hand.count(it => it == stroke) {
      rows.append(rows_from(row + [stroke], usual))
    }
  }

  rows
}

data Candidate { places: List<Point>, ways: List<List<Stroke>>, trees_matter: Bool }

// Every choice that the rules allow, in the order that settles a tie.
fn model_candidates(usual: Puzzle) -> List<Candidate> {
  village = usual.village
  (steps, bare) = (steps_in(village), steps_in(Village { ..village, groves: [] }))
  things = village.landmarks.map(it => it.at)
  rows = rows_from([], usual)
  var candidates = List<Candidate>()
  for first in things.filter(it => it != usual.goal.at) {
    right_for_first = rows.filter(row => end_of(row, village.start, steps) == first)
    for home in things {
      ends = right_for_first.map(row => (end_of(row, home, steps), row))
      for second in things.filter(it => it != first and it != home) {
        arriving = ends.filter(it => it.0 == second).map(it => it.1)
        shortest = arriving.map(row => row.size).min() else continue
        ways = arriving.filter(row => row.size == shortest)
        trees_matter = not ways.any(
          row => end_of(row, village.start, bare) == first and end_of(row, home, bare) == second
        )
        if ways.size <= 2 {
          candidates.push(Candidate { places: [home, first, second], ways, trees_matter })
        }
      }
    }
  }

  candidates.sorted_by(it => it.places.filter_map(place => things.find(place)))
}

test "every village's puzzle for two is the one that a plain model chooses, with the same ways" {
  set_time_limit(600s)
  number = each(1..=last_village)
  (usual, puzzle) = (puzzle_for(number), puzzle_for(number, party: :two))
  friend = puzzle.friend else panic("there's no friend")
  expect usual.friend is none and puzzle.village == usual.village and puzzle.hand == usual.hand

  candidates = model_candidates(usual)
  expect candidates.map(it => it.ways[0].size).max() == puzzle.room
  longest = candidates.filter(it => it.ways[0].size == puzzle.room)
  best = longest.first_where(it => it.trees_matter) else longest[0]
  expect best.places == [friend.start, puzzle.goal.at, friend.goal.at]
  expect gestures_of(puzzle.solution, puzzle.hand) == best.ways[0]
  expect best.ways.all(way => puzzle.brings_everyone(way))
}

fn fingerprint(number: VillageNumber) -> Text {
  "{number} {codec.hex(sha256.sha256(summary(number))[..4])}"
}

const published: Str = embed "published_pairs.txt"

// If this fails, people would lose their paintings. So undo the change, and leave the file as it
// is.
test "every puzzle for two is just as it was published" {
  set_time_limit(240s)
  lines = published.lines()
  expect lines.size == last_village
  number = each(1..=last_village)
  expect fingerprint(number) == lines[number - 1]
}
