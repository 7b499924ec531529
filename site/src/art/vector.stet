// A point on the paper, or a step across it, with y pointing down.
pub data Vector { x: F64 = 0.0, y: F64 = 0.0 }
pub Vector is vector

pub fn Vector.new(x: F64, y: F64) -> Vector { Vector { x, y } }

pub fn Vector.at_angle(radians: F64) -> Vector { Vector(radians.cos(), radians.sin()) }

pub fn Vector.length(self) -> F64 { (@x * @x + @y * @y).sqrt() }

pub fn Vector.angle(self) -> F64 { @y.atan2(@x) }

pub fn Vector.unit(self) -> Vector {
  if @length() == 0.0 { self } else { self / @length() }
}

// One unit to the right of someone who's heading this way.
pub fn Vector.sideways(self) -> Vector { Vector(-@y, @x).unit() }

pub fn Vector.toward(self, other: Vector, part: F64) -> Vector {
  self * (1.0 - part) + other * part
}

// The pair of numbers that an SVG path or transform takes.
pub fn Vector.svg(self) -> Text { "{@x.to_fixed(1)} {@y.to_fixed(1)}" }
