// The question mark that hangs by the head of a traveler who shrugs.
import ../rules/things { marks }
import ../rules/village { Village }
import ./sheet { Sheet }
import ./strokes
import ./traveler
import ./vector { Vector }

// The places for its middle, measured from their feet, with the best first.
const places: List<Vector> = [
  Vector(40, -72), Vector(-40, -72), Vector(0, -92), Vector(40, -35), Vector(-40, -35),
]

const half_size = Vector(11, 15)

// The place that's on the sheet and covers the least ink, for a traveler who rests at `feet`.
pub fn place(feet: Vector, village: Village, sheet: Sheet) -> Vector {
  ranked_places(feet, village, sheet).first() else panic("the traveler is off the sheet")
}

// The same for each of one or two travelers. Neither's mark is on the other, or on their mark.
pub fn place_each(everyone: [Vector], village: Village, sheet: Sheet) -> List<Vector> {
  [first, second] = everyone else return everyone.map(feet => place(feet, village, sheet))
  open = ranked_places(second, village, sheet).filter(it => is_off(second + it, first))
  for mark in ranked_places(first, village, sheet).filter(it => is_off(first + it, second)) {
    other = open.first_where(it => not is_under_mark((second + it - first - mark) / 2.0))
    return [mark, other else continue]
  }

  panic("there's no room for two question marks")
}

fn is_off(mark: Vector, feet: Vector) -> Bool {
  not traveler.may_cover(mark - feet, margin: half_size)
}

fn ranked_places(feet: Vector, village: Village, sheet: Sheet) -> List<Vector> {
  ink = village.landmarks.flat_map(
    it => marks(it.thing).flat_map(strokes.points_of).map(at => sheet.place(it.at) + at - feet)
  )
  places
    .filter(it => half_size.x <= feet.x + it.x <= sheet.size().x - half_size.x)
    .sorted_by(it => ink.count(at => is_under_mark(at - it)))
}

fn is_under_mark(at: Vector) -> Bool { at.x.abs() <= half_size.x and at.y.abs() <= half_size.y }
