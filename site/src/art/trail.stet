// The paths that the traveler's feet take, and the marks that they leave.
import ../rules/sight { Point }
import ../rules/village { Leg, Village }
import ./brush
import ./sheet { Sheet }
import ./vector { Vector }

// A trail's points are about this far apart, and there's a footprint at every third.
pub const spacing = 5.0

pub type Trail = List<Vector>

// The traveler's feet go below a spot, which puts their eyes on the point that the rules look from.
pub fn stance(sheet: Sheet, spot: Point) -> Vector { sheet.place(spot) + Vector(0, 48) }

data Obstacle { center: Vector, radius: F64 }

fn Obstacle.new(center: Vector, radius: F64) -> Obstacle { Obstacle { center, radius } }

// Tries a fan of curves, and takes the one that tramples least.
pub fn trail_of(leg: Leg, village: Village, sheet: Sheet) -> Trail {
  (from, to) = (stance(sheet, leg.from), stance(sheet, leg.end()))
  if from == to { return [from] }

  groves = village.groves.map(it => Obstacle(sheet.place(it.center), F64(it.radius + 10)))
  obstacles = groves + village.landmarks.map(it => Obstacle(sheet.place(it.at) - Vector(0, 12), 60))
  best = fan(from, to).min_by(curve => cost(curve, obstacles, sheet.size()).to_int_clamped())
    else panic("the fan is empty")
  evenly_spaced(best.map(at => outside(groves, at)))
}

// Each curve comes in from one side, so that the traveler ends up facing what they've found.
fn fan(from: Vector, to: Vector) -> List<Trail> {
  var curves = List<Trail>()
  for approach in [Vector(-130, 25), Vector(130, 25), Vector(-170, -5), Vector(170, -5)] {
    for swing in [60.0, -60.0, 130.0, -130.0, 220.0, -220.0] {
      controls = [from, from.toward(to, 0.3) + (to - from).sideways() * swing, to + approach, to]
      curves.push(List.filled_by(41, i => brush.on_curve(controls, F64(i) / 40.0)))
    }
  }

  curves
}

// Where even the best curve clips a grove, the trail follows the grove's edge.
fn outside(groves: [Obstacle], at: Vector) -> Vector {
  grove = groves.first_where(it => (at - it.center).length() < it.radius) else return at
  grove.center + (at - grove.center).unit() * grove.radius
}

fn cost(curve: [Vector], obstacles: [Obstacle], size: Vector) -> F64 {
  var total = 0.0
  for i in 1..curve.size {
    at = curve[i]
    trampling = obstacles.sum(it => max(it.radius - (at - it.center).length(), 0.0))
    overhang = max(30.0 - min(min(at.x, size.x - at.x), size.y + 15.0 - at.y), 0.0)
    total += (at - curve[i - 1]).length() * (1.0 + trampling * 0.4 + overhang * 4.0)
  }

  total
}

fn evenly_spaced(curve: [Vector]) -> Trail {
  var at = curve[0]
  var trail: Trail = [at]
  for target in curve {
    while (target - at).length() > spacing {
      at = at + (target - at).unit() * spacing
      trail.push(at)
    }
  }

  trail + [curve[curve.size - 1]]
}

// The outlines of the prints, left foot and right in turn.
pub fn footprints(trail: [Vector]) -> Text {
  var prints = List<Text>()
  for i in 1..trail.size by 3 {
    ahead = (trail[i] - trail[i - 1]).unit()
    side = ahead.sideways()
    heel = trail[i] + side * (if i % 2 == 0 { 3.8 } else { -3.8 }) - ahead * 5.0
    toe = heel + ahead * 13.0
    prints.push(
      "M {heel.svg()} C {(toe + side * 8.5).svg()} {(toe - side * 8.5).svg()} {heel.svg()} Z"
    )
  }

  prints.join(" ")
}
