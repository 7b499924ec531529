// Where a diagram's labels go. Each is over its thing, unless it would hide somebody or a stroke.
import ../rules/sight { Point }
import ../rules/village { Village }
import ./placing { Extent }
import ./sheet { Sheet }
import ./traveler
import ./vector { Vector }

// This holds the longest label, in a phone's larger type.
const extent = Extent { half: Vector(60, 16) }

// The places for its middle, measured from its thing's, with the best first.
const offsets: List<Vector> = [
  Vector(0, -66), Vector(0, -80), Vector(-30, -66), Vector(30, -66), Vector(0, 62),
  Vector(-30, 62), Vector(30, 62), Vector(-60, -62), Vector(60, -62), Vector(-60, 58),
  Vector(60, 58),
  Vector(-85, -50), Vector(85, -50), Vector(-112, 0), Vector(112, 0),
]

// The middle of each thing's label, given everyone's feet. If a thing is hemmed in, its label may
// have to lie over one of them.
pub fn place_each(
  things: [Point],
  everyone: [Vector],
  village: Village,
  sheet: Sheet,
) -> List<Vector> {
  ink = placing.ink_of(village.landmarks, sheet)
  var places = things.map(it => sheet.place(it) + offsets[0])
  for i, thing in things {
    others = places[..i] + places[i + 1..]
    best = offsets
      .map(it => sheet.place(thing) + it)
      .filter(at => is_on_sheet(at, sheet) and not others.any(it => extent.touches_twin(it - at)))
      .min_by(
        at => (
          placing.hides_a_stroke(ink, it => extent.covers(it - at)),
          not placing.is_nearest(thing, at, village, sheet),
          everyone.any(feet => traveler.may_cover(at - feet, margin: extent.half)),
        )
      )
    places[i] = best else panic("there's no room for a label")
  }

  places
}

fn is_on_sheet(label: Vector, sheet: Sheet) -> Bool {
  half = extent.half
  half.x <= label.x <= sheet.size().x - half.x and label.y <= sheet.size().y - half.y
}
