import ../rules/seeding { puzzle_for }
import ../rules/things { Stroke }

test "a trail joins its two places with no jump, stays on the sheet, and keeps out of the groves" {
  set_time_limit(120s)
  (village, sheet) = (puzzle_for(each(1..=16)).village, each(Sheet.wide, Sheet.tall))
  for from in village.landmarks.map(it => it.at) + [village.start] {
    for stroke in Stroke.all {
      leg = Leg { from, stroke, found: village.pick(from, stroke) }
      trail = trail_of(leg, village, sheet)
      expect trail.first() == stance(sheet, from) and trail.last() == stance(sheet, leg.end())
      for i in 1..trail.size {
        at = trail[i]
        expect (at - trail[i - 1]).length() < 5.01
        expect 0.0 < at.x < sheet.size().x and 0.0 < at.y < sheet.size().y
        expect village.groves.all(it => (sheet.place(it.center) - at).length() > F64(it.radius))
      }
    }
  }
}

test "a trail goes round a grove whose middle its best curve crosses" {
  village = puzzle_for(202).village
  for at in trail_of(village.walk([:ripple, :line, :arch])[2], village, :wide) {
    expect village.groves.all(it => (Sheet.wide.place(it.center) - at).length() > F64(it.radius))
  }
}

test "footprints fall on each side in turn" {
  prints = footprints(List.filled_by(6, i => Vector(5.0 * F64(i), 0)))
  expect prints
    == "M 0.0 -3.8 C 13.0 4.7 13.0 -12.3 0.0 -3.8 Z M 15.0 3.8 C 28.0 12.3 28.0 -4.7 15.0 3.8 Z"
}
