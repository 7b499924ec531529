// The question mark that hangs by the head of a traveler who shrugs.
import ../rules/village { Village }
import ./placing { Extent }
import ./sheet { Sheet }
import ./traveler
import ./vector { Vector }

// The places for its middle, measured from their feet, with the best first.
const places: List<Vector> = [
  Vector(40, -72), Vector(-40, -72), Vector(0, -92), Vector(40, -35), Vector(-40, -35),
]

const extent = Extent { half: Vector(11, 15) }

// The place that's on the sheet and covers the least ink, for a traveler who rests at `feet`.
pub fn place(feet: Vector, village: Village, sheet: Sheet) -> Vector {
  ranked_places(feet, village, sheet).first() else panic("the traveler is off the sheet")
}

// The same for each of one or two travelers. Neither's mark is on the other, or on their mark.
pub fn place_each(everyone: [Vector], village: Village, sheet: Sheet) -> List<Vector> {
  [first, second] = everyone else return everyone.map(feet => place(feet, village, sheet))
  open = ranked_places(second, village, sheet).filter(it => is_off(second + it, first))
  for mark in ranked_places(first, village, sheet).filter(it => is_off(first + it, second)) {
    other = open.first_where(it => not extent.touches_twin(second + it - first - mark))
    return [mark, other else continue]
  }

  panic("there's no room for two question marks")
}

fn is_off(mark: Vector, feet: Vector) -> Bool {
  not traveler.may_cover(mark - feet, margin: extent.half)
}

fn ranked_places(feet: Vector, village: Village, sheet: Sheet) -> List<Vector> {
  ink = placing.ink_of(village.landmarks, sheet)
  places
    .filter(it => extent.half.x <= feet.x + it.x <= sheet.size().x - extent.half.x)
    .sorted_by(it => ink.sum(line => line.count(at => extent.covers(at - feet - it))))
}
