// What has to be asked of a place on the sheet, before a label, a mark or a traveler is put there.
import ../rules/sight { Point }
import ../rules/things { marks }
import ../rules/village { Landmark, Village }
import ./sheet { Sheet }
import ./strokes
import ./vector { Vector }

// Points along each of some strokes, where they lie on the sheet.
pub type Ink = List<List<Vector>>

pub fn ink_of(landmarks: [Landmark], sheet: Sheet) -> Ink {
  landmarks.flat_map(
    it => marks(it.thing).map(mark => strokes.points_of(mark).map(at => sheet.place(it.at) + at))
  )
}

// Whether more than a third of any stroke is hidden.
pub fn hides_a_stroke(ink: Ink, is_hidden: fn(Vector) -> Bool) -> Bool {
  ink.any(line => line.count(is_hidden) * 3 > line.size)
}

// Whatever was nearer to another thing would seem to be that one's. This asks whether all the
// others are at least `lead` times as far from `at` as `thing` is.
pub fn is_nearest(
  thing: Point,
  at: Vector,
  village: Village,
  sheet: Sheet,
  lead: F64 = 1.0,
) -> Bool {
  reach = (sheet.place(thing) - at).length() * lead
  village.landmarks.all(it => it.at == thing or (sheet.place(it.at) - at).length() >= reach)
}

// The box round something, by how far it reaches from its middle.
pub data Extent { half: Vector }

// `offset` is measured from the middle.
pub fn Extent.covers(self, offset: Vector) -> Bool {
  offset.x.abs() <= @half.x and offset.y.abs() <= @half.y
}

// Two boxes of this size touch just when they cover the point that's halfway between their middles.
pub fn Extent.touches_twin(self, apart: Vector) -> Bool { @covers(apart / 2.0) }

test "a box covers up to its edges, and touches a twin that's up to its own size away" {
  box = Extent { half: Vector(60, 16) }
  expect box.covers(Vector(-60, 16))
  expect not box.covers(Vector(-61, 0)) and not box.covers(Vector(0, 17))
  expect box.touches_twin(Vector(120, -32))
  expect not box.touches_twin(Vector(121, 0)) and not box.touches_twin(Vector(0, -33))
}
