import ../rules/first_village { first_puzzle }
import ../rules/things { Stroke }

// The first village has no ring, so that gets a shrug.
fn script(gestures: [Stroke]) -> Text {
  beats(first_puzzle.village.walk(gestures)).map(beat => "{beat.act.name} {beat.leg}").join(", ")
}

test "the traveler bows, and then looks before each gesture" {
  expect script([:arch, :ring, :arch])
    == "bow 0, look 0, walk 0, regard 0, step_up 0, look 1, shrug 1, look 2, walk 2, regard 2"
}

test "after the last shrug they step back, unless they're still at the start" {
  expect script([:arch, :ring])
    == "bow 0, look 0, walk 0, regard 0, step_up 0, look 1, shrug 1, step_back 1"
  expect script([:ring]) == "bow 0, look 0, shrug 0"
}

test "the traveler never jumps, even from one act to the next" (sheet: Sheet) {
  rows: List<List<Stroke>> = [[:arch, :ring, :arch], [:ring, :arch, :line, :ring, :ring], [:ring]]
  legs = first_puzzle.village.walk(rows[each(0..3)])
  trails = legs.map(leg => trail_of(leg, first_puzzle.village, sheet))
  var before = trails[0][0]
  for beat in beats(legs) {
    for step in 0..=100 {
      at = pose(trails, Cue { leg: beat.leg, act: beat.act, part: F64(step) / 100.0 }).at
      expect (at - before).length() < 5.01
      before = at
    }
  }
}
