// Tries every order of the cards, with none of the search's shortcuts.
fn winning_rows(puzzle: Puzzle, row: [Stroke], left: [Stroke]) -> List<List<Stroke>> {
  if puzzle.village.destination(row) == puzzle.goal.at { return [row] }
  var rows = List<List<Stroke>>()
  if row.size == puzzle.room { return rows }
  for i, stroke in left {
    rows.append(winning_rows(puzzle, row + [stroke], left[..i] + left[i + 1..]))
  }

  rows
}

test "a village takes its whole row to cross, in one or two ways" {
  set_time_limit(120s)
  puzzle = puzzle_for(each(1..=24))
  rows = winning_rows(puzzle, [], puzzle.hand)
  expect 1 <= Set.of(rows).size <= 2
  expect rows.all(row => row.size == puzzle.room)
}

test "every number gets a village of its own, in which the sketch can mean only one thing" {
  set_time_limit(120s)
  puzzle = search(each(2..=last_village)) else panic("the search found nothing")
  expect puzzle.village.landmarks.size >= 7
  expect puzzle.village.landmarks.count(it => it.thing == puzzle.goal.thing) == 1
}

test "rows grow longer along the road" {
  expect [1, 2, 3, 6, 7, 11, 12].map(number => puzzle_for(number).room) == [2, 2, 3, 3, 4, 4, 5]
}
