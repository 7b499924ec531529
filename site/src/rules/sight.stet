// Distances and lines of sight. They use whole numbers, so every browser agrees on them.

pub type Coordinate = Int where 0 <= it <= 1000
pub data Point { x: Coordinate, y: Coordinate }

// A round clump of trees, which is the only thing that blocks the view.
pub data Grove { center: Point, radius: Coordinate }

pub fn squared_distance(a: Point, b: Point) -> Int {
  (a.x - b.x) * (a.x - b.x) + (a.y - b.y) * (a.y - b.y)
}

pub fn distance(a: Point, b: Point) -> F64 { F64(squared_distance(a, b)).sqrt() }

// Whether the straight line between two points passes inside the grove.
pub fn Grove.hides(self, from: Point, to: Point) -> Bool {
  reach = @radius * @radius
  if squared_distance(from, @center) < reach or squared_distance(to, @center) < reach {
    return true
  }

  (line_x, line_y) = (to.x - from.x, to.y - from.y)
  (grove_x, grove_y) = (@center.x - from.x, @center.y - from.y)
  along = line_x * grove_x + line_y * grove_y
  aside = line_x * grove_y - line_y * grove_x
  length = squared_distance(from, to)
  0 < along < length and aside * aside < reach * length
}
