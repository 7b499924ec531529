// Distances and lines of sight. They use whole numbers, so every browser agrees on them.

pub type Coordinate = Int where 0 <= it <= 1000
pub data Point { x: Coordinate, y: Coordinate }

// A round clump of trees, which is the only thing that blocks the view.
pub data Grove { center: Point, radius: Coordinate }

pub fn squared_distance(a: Point, b: Point) -> Int {
  (a.x - b.x) * (a.x - b.x) + (a.y - b.y) * (a.y - b.y)
}

pub fn distance(a: Point, b: Point) -> F64 { F64(squared_distance(a, b)).sqrt() }

// Whether the straight line between two points passes inside the grove.
pub fn Grove.hides(self, from: Point, to: Point) -> Bool {
  reach = @radius * @radius
  if squared_distance(from, @center) < reach or squared_distance(to, @center) < reach {
    return true
  }

  (line_x, line_y) = (to.x - from.x, to.y - from.y)
  (grove_x, grove_y) = (@center.x - from.x, @center.y - from.y)
  along = line_x * grove_x + line_y * grove_y
  aside = line_x * grove_y - line_y * grove_x
  length = squared_distance(from, to)
  0 < along < length and aside * aside < reach * length
}

// Whether the point that's part / whole of the way along a line is inside the grove.
spec fn is_among_trees(grove: Grove, from: Point, to: Point, part: Int, whole: Int) -> Bool {
  x = (from.x - grove.center.x) * whole + (to.x - from.x) * part
  y = (from.y - grove.center.y) * whole + (to.y - from.y) * part
  x * x + y * y < grove.radius * grove.radius * whole * whole
}

pub proof fn nobody_sees_through_trees(
  grove: Grove,
  from: Point,
  to: Point,
  part: Int,
  whole: Int,
) {
  require 0 <= part <= whole and whole > 0
  claim if is_among_trees(grove, from, to, part, whole) { grove.hides(from, to) }

  spec length = squared_distance(from, to)
  spec near = squared_distance(from, grove.center)
  spec along =
    (to.x - from.x) * (grove.center.x - from.x) + (to.y - from.y) * (grove.center.y - from.y)
  spec reach = grove.radius * grove.radius
  if is_among_trees(grove, from, to, part, whole)
      and near >= reach
      and squared_distance(to, grove.center) >= reach {
    dips_in_the_middle(length, along, near - reach, part, whole)
  }
}

pub proof fn trees_hide_only_what_is_behind_them(grove: Grove, from: Point, to: Point) {
  claim if grove.hides(from, to) {
    any whole: Int {
      any part in 0..=whole { whole > 0 and is_among_trees(grove, from, to, part, whole) }
    }
  }

  // The point is one of the line's ends, or else its closest to the grove's center.
  spec length = squared_distance(from, to)
  spec along =
    (to.x - from.x) * (grove.center.x - from.x) + (to.y - from.y) * (grove.center.y - from.y)
  if squared_distance(from, grove.center) < grove.radius * grove.radius {
    prove is_among_trees(grove, from, to, 0, 1)
  } else if squared_distance(to, grove.center) < grove.radius * grove.radius {
    prove is_among_trees(grove, from, to, 1, 1)
  } else if grove.hides(from, to) {
    closest_point_is_inside(
      to.x - from.x,
      to.y - from.y,
      grove.center.x - from.x,
      grove.center.y - from.y,
      grove.radius * grove.radius,
    )
    prove is_among_trees(grove, from, to, along, length)
  }
}

// A line's closest point to a grove is just as far from it as the grove is to the side of the line.
proof fn closest_point_is_inside(line_x: Int, line_y: Int, grove_x: Int, grove_y: Int, reach: Int) {
  spec length = line_x * line_x + line_y * line_y
  spec along = line_x * grove_x + line_y * grove_y
  spec aside = line_x * grove_y - line_y * grove_x
  spec x = line_x * along - grove_x * length
  spec y = line_y * along - grove_y * length

  require length > 0 and aside * aside < reach * length

  claim x * x + y * y < reach * length * length

  // Both sides are the squared distance from the line to the grove, times `length` twice.
  prove x * x + y * y == aside * aside * length
}

// Along a line, the squared distance to a point is a parabola, a t² - 2 b t + c. If that's below
// zero somewhere, but at neither end, then its lowest point is between the ends and below zero.
proof fn dips_in_the_middle(a: Int, b: Int, c: Int, part: Int, whole: Int) {
  require 0 <= part <= whole and whole > 0 and a >= 0 and c >= 0 and a - 2 * b + c >= 0
  require a * part * part - 2 * b * part * whole + c * whole * whole < 0
  claim 0 < b < a and a * c < b * b

  prove b > 0
  prove a - b > 0
  prove (a * part - b * whole) * (a * part - b * whole) + (a * c - b * b) * whole * whole < 0
}
