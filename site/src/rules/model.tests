// A plain traveler, written from the README's words. It shares no code with the rules, and finds a
// line of sight in another way, so a slip in one of them shows up against the other.
import ./sight { Point }
import ./things { Stroke, marks }
import ./village { Landmark, Village }

pub fn apart(a: Point, b: Point) -> F64 { length(F64(a.x - b.x), F64(a.y - b.y)) }

fn length(x: F64, y: F64) -> F64 { (x * x + y * y).sqrt() }

// How near the line between two places comes to a point.
fn closest_approach(from: Point, to: Point, point: Point) -> F64 {
  (line_x, line_y) = (F64(to.x - from.x), F64(to.y - from.y))
  (x, y) = (F64(point.x - from.x), F64(point.y - from.y))
  part = ((x * line_x + y * line_y) / (line_x * line_x + line_y * line_y)).clamp(0.0, 1.0)
  length(x - line_x * part, y - line_y * part)
}

// Everywhere that a traveler can stand.
pub fn viewpoints(village: Village) -> List<Point> {
  village.landmarks.map(it => it.at) + [village.start]
}

// The matches that would be in sight if each grove were `growth` larger, with the nearest first.
pub fn matches_in_sight(
  village: Village,
  from: Point,
  stroke: Stroke,
  growth: Int = 0,
) -> List<Landmark> {
  village.landmarks
    .filter(it => it.at != from and marks(it.thing).any(mark => mark.stroke == stroke))
    .filter(
      it => village.groves.all(
        grove => closest_approach(from, it.at, grove.center) >= F64(grove.radius + growth)
      )
    )
    .sorted_by(it => (apart(from, it.at) * 1000.0).to_int_clamped())
}
