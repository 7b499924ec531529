// The sheet of paper that a village is painted on.
import ../rules/layout { field_height, field_width }
import ../rules/sight { Point }
import ./vector { Vector }

// The band above the field holds the far hills and the inscription.
pub const sky_height = 130.0

// A tall sheet, for an upright phone, swaps x and y. That changes no distance and no line of sight.
pub type Sheet = wide | tall

pub fn Sheet.place(self, point: Point) -> Vector {
  (x, y) = if self == :wide { (point.x, point.y) } else { (point.y, point.x) }
  Vector(F64(x), F64(y) + sky_height)
}

pub fn Sheet.size(self) -> Vector { @place(Point { x: field_width, y: field_height }) }

test "both sheets show true distances" (sheet: Sheet, a: Point, b: Point) {
  expect (sheet.place(a) - sheet.place(b)).length() == sight.distance(a, b)
}
