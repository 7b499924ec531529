import ../art/seating { Seating }
import ../rules/seeding { VillageNumber, puzzle_for }
import ../rules/things { Stroke }

test "two travelers share their beats, and one may shrug while the other walks" {
  // The friend finds two things and then shrugs twice, while the traveler walks on.
  puzzle = puzzle_for(103, party: :two)
  routes = puzzle.routes([:ring, :ripple, :line, :line])
  expect beats(puzzle, routes).map(beat => beat.act.name).join(" ")
    == "bow" + " look walk regard".repeat(4)
  actors = cast(puzzle, routes, :wide)
  for leg in 0..4 {
    (setting_off, midway) = (Cue { leg, act: :look }, Cue { leg, act: :walk, part: 0.5 })
    expect actors.map(it => it.is_puzzled(setting_off)) == [false, false]
    expect actors.map(it => it.is_puzzled(midway)) == [false, leg >= 2]
    expect actors.map(it => it.pose(midway).at == it.pose(setting_off).at) == [false, leg >= 2]
  }
}

test "whoever has less far to go gets there first, and waits" {
  puzzle = puzzle_for(3, party: :two)
  actors = cast(puzzle, puzzle.routes([:arch]), :wide)
  (late, there) = (Cue { act: :walk, part: 0.9 }, Cue { act: :regard })
  expect actors.count(it => it.pose(late) == it.pose(there)) == 1
}

type Row = List<Stroke> where 1 <= it.size <= 5

test "two never jump, and each ends on their own spot, facing their place" (
  number: VillageNumber,
  row: Row,
  sheet: Sheet,
) {
  set_time_limit(240s)
  puzzle = puzzle_for(number, party: :two)
  routes = puzzle.routes(row)
  spots = Seating(puzzle.village, sheet)
  for who, actor in cast(puzzle, routes, sheet) {
    var before = actor.waiting().at
    expect before == spots.feet(Role.all[who], puzzle.errands()[who].start)
    for beat in beats(puzzle, routes) {
      // These are a sixtieth of a second apart.
      steps = (beat.seconds * 60.0).to_int_clamped()
      for step in 0..=steps {
        at = actor.pose(Cue { leg: beat.leg, act: beat.act, part: F64(step) / F64(steps) }).at
        expect (at - before).length() < 15.01
        before = at
      }
    }

    (end, last) = (last_cue(puzzle, routes), routes[who][row.size - 1])
    pose = actor.pose(end)
    expect pose.at == spots.feet(Role.all[who], last.end()) and pose.stride == 0.0
    expect pose.faces_left == (sheet.place(last.end()).x < pose.at.x)
    expect actor.is_puzzled(end) == (last.found is none)
  }
}
