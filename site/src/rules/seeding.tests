import codec
import sha256
import ./model { apart, matches_in_sight, viewpoints }

// Where each gesture leads from each place. One that finds nothing leads back to the same place.
type Moves = Map<(Point, Stroke), Point>

fn moves_in(village: Village) -> Moves {
  var moves = Moves()
  for from in viewpoints(village) {
    for stroke in Stroke.all {
      moves[(from, stroke)] = Village { ..village, start: from }.destination([stroke])
    }
  }

  moves
}

// Tries every order of the cards, with none of the search's shortcuts.
fn winning_rows(
  puzzle: Puzzle,
  moves: Moves,
  at: Point,
  row: [Stroke],
  left: [Stroke],
) -> List<List<Stroke>> {
  if at == puzzle.goal.at { return [row] }
  var rows = List<List<Stroke>>()
  if row.size == puzzle.room { return rows }
  for i, stroke in left {
    next = moves.get((at, stroke)) else panic("the traveler has left the village")
    rows.append(winning_rows(puzzle, moves, next, row + [stroke], left[..i] + left[i + 1..]))
  }

  rows
}

test "every village takes its whole row to cross, in one or two ways" {
  set_time_limit(240s)
  puzzle = puzzle_for(each(1..=last_village))
  village = puzzle.village
  rows = winning_rows(puzzle, moves_in(village), village.start, [], puzzle.hand)
  expect 1 <= Set.of(rows).size <= 2
  expect rows.all(row => row.size == puzzle.room and village.destination(row) == puzzle.goal.at)

  // Every card means something here, and miming the goal straight away leads to something else.
  expect puzzle.hand.all(stroke => village.landmarks.any(it => it.thing.has_shape(stroke)))
  expect puzzle.hand.any(
    stroke => puzzle.goal.thing.has_shape(stroke) and village.destination([stroke]) != village.start
  )
}

test "every choice in every village is the plain traveler's, and none is a close call" {
  set_time_limit(240s)
  village = puzzle_for(each(1..=last_village)).village
  for from in viewpoints(village) {
    for stroke in Stroke.all {
      found = village.pick(from, stroke)
      for growth in [-12, 0, 12] {
        matches = matches_in_sight(village, from, stroke, growth: growth)
        expect matches.first() == found
        if matches.size >= 2 {
          expect apart(from, matches[1].at) >= 1.15 * apart(from, matches[0].at)
        }
      }
    }
  }
}

test "in every village, each thing appears once, on the page and clear of all the rest" {
  set_time_limit(240s)
  village = puzzle_for(each(1..=last_village)).village
  for landmark in village.landmarks {
    expect village.landmarks.count(it => it.thing == landmark.thing) == 1
    expect 75 <= landmark.at.x <= 925 and 75 <= landmark.at.y <= 625
    expect viewpoints(village).count(at => apart(at, landmark.at) < 138.0) == 1
    expect village.groves.all(grove => apart(grove.center, landmark.at) > F64(grove.radius + 70))
  }
}

test "the search finds a village for every number, in which the sketch can mean only one thing" {
  set_time_limit(120s)
  puzzle = search(each(2..=last_village)) else panic("the search found nothing")
  expect puzzle.village.landmarks.size >= 7
  expect puzzle.village.landmarks.count(it => it.thing == puzzle.goal.thing) == 1
}

test "rows grow longer along the road" {
  expect [1, 2, 3, 6, 7, 11, 12].map(number => puzzle_for(number).room) == [2, 2, 3, 3, 4, 4, 5]
}

// All that a saved painting depends on. The solution is here because the first hint follows it.
fn describe(puzzle: Puzzle) -> Text {
  village = puzzle.village
  landmarks = village.landmarks.map(it => "{it.thing.name} {it.at.x} {it.at.y}")
  groves = village.groves.map(it => "{it.center.x} {it.center.y} {it.radius}")
  [
    "start {village.start.x} {village.start.y}",
    "landmarks {landmarks.join(", ")}",
    "groves {groves.join(", ")}",
    "goal {puzzle.goal.thing.name} in {puzzle.room}",
    "hand {puzzle.hand.map(stroke => stroke.name).join(" ")}",
    "solution {puzzle.solution.map(card => "{card}").join(" ")}",
  ].join("; ")
}

fn fingerprint(number: VillageNumber) -> Text {
  "{number} {codec.hex(sha256.sha256(describe(puzzle_for(number)))[..4])}"
}

expect describe(first_puzzle)
  == "start 130 450; landmarks bridge 700 435, cat 390 560, kettle 330 270, stream 870 590, "
    + "pine 540 125, teahouse 860 210; groves 130 130 72, 620 275 62; goal bridge in 2; "
    + "hand arch arch ripple line; solution 0 1"

const published: Str = embed "published_villages.txt"

// If this fails, people would lose their paintings. So undo the change, and leave the file as it
// is. A new village at the end of the road gets a new line there.
test "every village is just as it was published" {
  set_time_limit(240s)
  lines = published.lines()
  expect lines.size == last_village
  number = each(1..=last_village)
  expect fingerprint(number) == lines[number - 1]
}
