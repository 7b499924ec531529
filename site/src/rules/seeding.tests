import codec
import sha256

// Tries every order of the cards, with none of the search's shortcuts.
fn winning_rows(puzzle: Puzzle, row: [Stroke], left: [Stroke]) -> List<List<Stroke>> {
  if puzzle.village.destination(row) == puzzle.goal.at { return [row] }
  var rows = List<List<Stroke>>()
  if row.size == puzzle.room { return rows }
  for i, stroke in left {
    rows.append(winning_rows(puzzle, row + [stroke], left[..i] + left[i + 1..]))
  }

  rows
}

test "a village takes its whole row to cross, in one or two ways" {
  set_time_limit(120s)
  puzzle = puzzle_for(each(1..=24))
  rows = winning_rows(puzzle, [], puzzle.hand)
  expect 1 <= Set.of(rows).size <= 2
  expect rows.all(row => row.size == puzzle.room)
}

test "every number gets a village of its own, in which the sketch can mean only one thing" {
  set_time_limit(120s)
  puzzle = search(each(2..=last_village)) else panic("the search found nothing")
  expect puzzle.village.landmarks.size >= 7
  expect puzzle.village.landmarks.count(it => it.thing == puzzle.goal.thing) == 1
}

test "rows grow longer along the road" {
  expect [1, 2, 3, 6, 7, 11, 12].map(number => puzzle_for(number).room) == [2, 2, 3, 3, 4, 4, 5]
}

// All that a saved painting depends on. The solution is here because the first hint follows it.
fn describe(puzzle: Puzzle) -> Text {
  village = puzzle.village
  landmarks = village.landmarks.map(it => "{it.thing.name} {it.at.x} {it.at.y}")
  groves = village.groves.map(it => "{it.center.x} {it.center.y} {it.radius}")
  [
    "start {village.start.x} {village.start.y}",
    "landmarks {landmarks.join(", ")}",
    "groves {groves.join(", ")}",
    "goal {puzzle.goal.thing.name} in {puzzle.room}",
    "hand {puzzle.hand.map(stroke => stroke.name).join(" ")}",
    "solution {puzzle.solution.map(card => "{card}").join(" ")}",
  ].join("; ")
}

fn fingerprint(number: VillageNumber) -> Text {
  "{number} {codec.hex(sha256.sha256(describe(puzzle_for(number)))[..4])}"
}

expect describe(first_puzzle)
  == "start 130 450; landmarks bridge 700 435, cat 390 560, kettle 330 270, stream 870 590, "
    + "pine 540 125, teahouse 860 210; groves 130 130 72, 620 275 62; goal bridge in 2; "
    + "hand arch arch ripple line; solution 0 1"

const published: Str = embed "published_villages.txt"

// If this fails, people would lose their paintings. So undo the change, and leave the file as it
// is. A new village at the end of the road gets a new line there.
test "every village is just as it was published" {
  set_time_limit(240s)
  lines = published.lines()
  expect lines.size == last_village
  number = each(1..=last_village)
  expect fingerprint(number) == lines[number - 1]
}
