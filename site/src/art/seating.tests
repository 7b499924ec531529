import ../rules/seeding { last_village, puzzle_for }
import ../rules/things { marks }
import ./question
import ./strokes

// What something may cover, as a box. A figure's is measured by hand, and holds either of them.
data Patch { middle: Vector, half: Vector }

fn figure(feet: Vector) -> Patch { Patch { middle: feet - Vector(0, 36), half: Vector(27, 38) } }

fn question_mark(at: Vector) -> Patch { Patch { middle: at, half: Vector(10, 13) } }

fn Patch.touches(self, other: Patch) -> Bool {
  apart = @middle - other.middle
  apart.x.abs() < @half.x + other.half.x and apart.y.abs() < @half.y + other.half.y
}

fn Patch.is_on(self, sheet: Sheet) -> Bool {
  @half.x <= @middle.x <= sheet.size().x - @half.x
    and @half.y <= @middle.y <= sheet.size().y - @half.y
}

fn ink_of(village: Village, sheet: Sheet) -> List<List<Vector>> {
  village.landmarks.flat_map(
    it => marks(it.thing).map(mark => strokes.points_of(mark).map(at => sheet.place(it.at) + at))
  )
}

fn expect_beside(place: Point, feet: Vector, village: Village, sheet: Sheet) {
  expect (sheet.place(place) + Vector(0, 48) - feet).length() < 101.0
  expect village.groves.all(it => (sheet.place(it.center) - feet).length() > F64(it.radius))
  middle = figure(feet).middle
  reach = (sheet.place(place) - middle).length()
  expect village.landmarks.all(it => (sheet.place(it.at) - middle).length() >= reach)
}

// This has both of them shrug, which hides the most.
fn expect_a_clear_view(both: [Vector], ink: [List<Vector>], village: Village, sheet: Sheet) {
  asking = question.place_each(both, village, sheet)
  patches = both.map(figure) + [0, 1].map(i => question_mark(both[i] + asking[i]))
  for i, patch in patches {
    expect patch.is_on(sheet) and not patches[..i].any(other => other.touches(patch))
  }

  for line in ink {
    if both.all(feet => (line[0] - feet).length() > 240.0) { continue }
    hidden = line.count(at => patches.any(it => it.touches(Patch { middle: at, half: Vector {} })))
    expect hidden * 3 <= line.size
  }
}

test "wherever two stand in any village, they're beside their places and hide little" {
  set_time_limit(400s)
  village = puzzle_for(each(1..=last_village)).village
  things = village.landmarks.map(it => it.at)
  for sheet in Sheet.all {
    (seating, ink) = (Seating(village, sheet), ink_of(village, sheet))
    for place in things {
      expect_beside(place, seating.feet(:friend, place), village, sheet)
    }

    for place in things + [village.start] {
      feet = seating.feet(:traveler, place)
      expect_beside(place, feet, village, sheet)
      for other in things {
        expect_a_clear_view([feet, seating.feet(:friend, other)], ink, village, sheet)
      }
    }
  }
}
