// The question mark that hangs by the head of a traveler who shrugs.
import ../rules/things { marks }
import ../rules/village { Village }
import ./sheet { Sheet }
import ./strokes
import ./vector { Vector }

// The places for its middle, measured from their feet, with the best first.
const places: List<Vector> = [
  Vector(40, -72), Vector(-40, -72), Vector(0, -92), Vector(40, -35), Vector(-40, -35),
]

const half_size = Vector(11, 15)

// The place that's on the sheet and covers the least ink, for a traveler who rests at `feet`.
pub fn place(feet: Vector, village: Village, sheet: Sheet) -> Vector {
  ink = village.landmarks.flat_map(
    it => marks(it.thing).flat_map(strokes.points_of).map(at => sheet.place(it.at) + at - feet)
  )
  on_sheet = places.filter(it => half_size.x <= feet.x + it.x <= sheet.size().x - half_size.x)
  on_sheet.min_by(it => ink.count(at => is_under_mark(at - it)))
    else panic("the traveler is off the sheet")
}

fn is_under_mark(at: Vector) -> Bool { at.x.abs() <= half_size.x and at.y.abs() <= half_size.y }
