import ./seeding { puzzle_for }

// Village 3's hand is arch, arch, line, ring, and line or ring and then both arches will cross it.
const village_3 = puzzle_for(3)
const honest = Work { row: [1], tries: [[0], [3]], hinted_way: [3, 0, 1], hint_size: 2 }

test "hints go on from where they had got to, along the same way" {
  var plan = honest.resume(village_3) else panic("honest work was refused")
  expect plan.cards == [1]
  plan.take_hint()
  expect plan.gestures() == [:ring, :arch, :arch]
}

test "a row that would arrive may be laid out, so long as it hasn't been walked" {
  expect Work { ..honest, row: [3, 0, 1] }.resume(village_3) is not none
  expect Work { ..honest, tries: [[0], [3, 0, 1]] }.resume(village_3) is none
  expect Work { ..honest, tries: [[3, 0, 1], [0]] }.resume(village_3) is none
}

test "work that no play could have left is refused" {
  illegal: List<List<Card>> = [[0, 0], [4], [-1], [0, 1, 2, 3]]
  for row in illegal {
    expect Work { ..honest, row }.resume(village_3) is none
    expect Work { ..honest, tries: [[0], row] }.resume(village_3) is none
    expect Work { ..honest, hinted_way: row }.resume(village_3) is none
  }

  expect Work { ..honest, tries: [] }.resume(village_3) is none
  expect Work { ..honest, tries: [[]] }.resume(village_3) is none
  expect Work { ..honest, hinted_way: [0, 1, 3] }.resume(village_3) is none

  // With no hint given, the way would have to be the puzzle's own, which begins with the line.
  for hint_size in [-1, 0, 4] {
    expect Work { ..honest, hint_size }.resume(village_3) is none
  }
}

test "crossed-out cards come back, even if they closed the last hint's way" {
  work = Work { ..honest, crossed_out: [each(2, 3)], shows_crossing: each(true, false) }
  plan = work.resume(village_3) else panic("honest work was refused")
  expect Work.of(plan, work.tries) == work and not plan.has_spare()
}

test "crossing out that no play could have left is refused" {
  // In turn: a card that every way needs, too many, one twice, and two that aren't in the hand.
  illegal: List<List<Card>> = [[0], [2, 3], [2, 2], [4], [-1]]
  for crossed_out in illegal {
    expect Work { ..honest, crossed_out }.resume(village_3) is none
  }

  expect Work { ..honest, row: [2], crossed_out: [2] }.resume(village_3) is none
  expect Work { ..honest, shows_crossing: true }.resume(village_3) is none

  untried = Work.of(Plan(village_3), [])
  expect untried.resume(village_3) is not none
  expect Work { ..untried, crossed_out: [3] }.resume(village_3) is none
}

test "work that was saved before there was any crossing out is read as it was" {
  saved = `{"row":[1],"tries":[[0],[3]],"hinted_way":[3,0,1],"hint_size":2}`
  expect json.try_decode<Work>(saved) == honest and honest.crossed_out == []
}
