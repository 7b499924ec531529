// Where a diagram's labels go. Each is over its thing, unless it would hide somebody or a stroke.
import ../rules/sight { Point }
import ../rules/things { marks }
import ../rules/village { Village }
import ./sheet { Sheet }
import ./strokes
import ./traveler
import ./vector { Vector }

// This holds the longest label, in a phone's larger type.
const half_size = Vector(60, 16)

// The places for its middle, measured from its thing's, with the best first.
const offsets: List<Vector> = [
  Vector(0, -66), Vector(0, -80), Vector(-30, -66), Vector(30, -66), Vector(0, 62),
  Vector(-30, 62), Vector(30, 62), Vector(-60, -62), Vector(60, -62), Vector(-60, 58),
  Vector(60, 58),
  Vector(-85, -50), Vector(85, -50), Vector(-112, 0), Vector(112, 0),
]

// The middle of each thing's label, given everyone's feet. If a thing is hemmed in, its label may
// have to lie over one of them.
pub fn place_each(
  things: [Point],
  everyone: [Vector],
  village: Village,
  sheet: Sheet,
) -> List<Vector> {
  ink = village.landmarks.flat_map(
    it => marks(it.thing).map(mark => strokes.points_of(mark).map(at => sheet.place(it.at) + at))
  )
  var places = things.map(it => sheet.place(it) + offsets[0])
  for i, thing in things {
    others = places[..i] + places[i + 1..]
    best = offsets
      .map(it => sheet.place(thing) + it)
      .filter(at => is_on_sheet(at, sheet) and not others.any(it => covers((it - at) / 2.0)))
      .min_by(
        at => (
          ink.any(line => line.count(it => covers(it - at)) * 3 > line.size),
          is_nearer_another(at, thing, village, sheet),
          everyone.any(feet => traveler.may_cover(at - feet, margin: half_size)),
        )
      )
    places[i] = best else panic("there's no room for a label")
  }

  places
}

fn is_on_sheet(label: Vector, sheet: Sheet) -> Bool {
  half_size.x <= label.x <= sheet.size().x - half_size.x and label.y <= sheet.size().y - half_size.y
}

fn covers(at: Vector) -> Bool { at.x.abs() <= half_size.x and at.y.abs() <= half_size.y }

// A label that was nearer to another thing would seem to be that one's.
fn is_nearer_another(label: Vector, thing: Point, village: Village, sheet: Sheet) -> Bool {
  reach = (sheet.place(thing) - label).length()
  village.landmarks.any(it => (sheet.place(it.at) - label).length() < reach)
}
