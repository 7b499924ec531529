import ../rules/seeding { last_village, puzzle_for }
import ../rules/things { Stroke, marks }
import ./seating { Seating }
import ./strokes

// The boxes are measured by hand. A label's is 116 by 30, and a figure's 52 by 73.
fn is_within(apart: Vector, across: F64, down: F64) -> Bool {
  apart.x.abs() < across and apart.y.abs() < down
}

fn expect_to_be_clear(places: [Vector], things: [Point], village: Village, sheet: Sheet) {
  for i, at in places {
    expect 58.0 <= at.x <= sheet.size().x - 58.0 and 15.0 <= at.y <= sheet.size().y - 15.0
    expect not places[..i].any(other => is_within(other - at, 116, 30))
    reach = (sheet.place(things[i]) - at).length()
    for landmark in village.landmarks {
      middle = sheet.place(landmark.at)
      expect (middle - at).length() >= reach
      if (middle - at).length() > 200.0 { continue }
      for line in marks(landmark.thing).map(strokes.points_of) {
        expect line.count(it => is_within(middle + it - at, 58, 15)) * 3 <= line.size
      }
    }
  }
}

// Each diagram's things, with two travelers at every two of them.
fn diagrams(village: Village, sheet: Sheet) -> List<(List<Point>, List<Vector>)> {
  seating = Seating(village, sheet)
  Stroke.all.flat_map(stroke => {
    things = village.landmarks.filter(it => it.thing.has_shape(stroke)).map(it => it.at)
    things.flat_map(
      a => things.map(b => (things, [seating.feet(:traveler, a), seating.feet(:friend, b)].list()))
    )
  })
}

test "in every village, labels are by their own things, and off each other and the strokes" {
  set_time_limit(600s)
  village = puzzle_for(each(1..=last_village)).village
  for sheet in Sheet.all {
    for (things, both) in diagrams(village, sheet) {
      expect_to_be_clear(place_each(things, both, village, sheet), things, village, sheet)
    }
  }
}

test "fewer than one diagram in a hundred has a label that lies over a traveler" {
  set_time_limit(120s)
  var drawn = 0, crowded = 0
  for number in 1..=60 {
    village = puzzle_for(number).village
    for sheet in Sheet.all {
      for (things, both) in diagrams(village, sheet) {
        places = place_each(things, both, village, sheet)
        drawn += 1
        if places.any(at => both.any(feet => is_within(feet - Vector(0, 36.5) - at, 84, 51.5))) {
          crowded += 1
        }
      }
    }
  }

  expect crowded * 100 < drawn
}
