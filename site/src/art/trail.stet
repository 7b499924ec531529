// The paths that the traveler's feet take, and the marks that they leave.
import ../rules/puzzle { Role }
import ../rules/sight { Point }
import ../rules/village { Leg, Village }
import ./brush
import ./placing { Ink }
import ./sheet { Sheet }
import ./traveler
import ./vector { Vector }

// A trail's points are about this far apart. The traveler treads on every third, and the friend on
// every fifth.
pub const spacing = 5.0

pub type Trail = List<Vector>

// The traveler's feet go below a spot, which puts their eyes on the point that the rules look from.
pub fn stance(sheet: Sheet, spot: Point) -> Vector { sheet.place(spot) + Vector(0, 48) }

// This is counted in a trail's points.
const polite_distance = 17

// The point at which the traveler stops, to regard what's at the trail's end.
pub fn polite_stop(trail: Trail) -> Int { max(trail.size - 1 - polite_distance, 0) }

// A trail keeps this far outside a grove.
pub const grove_margin = 10

data Obstacle { center: Vector, radius: F64 }

fn Obstacle.new(center: Vector, radius: F64) -> Obstacle { Obstacle { center, radius } }

// This is for a traveler who's alone, and has a polite stop on it.
pub fn trail_of(leg: Leg, village: Village, sheet: Sheet) -> Trail {
  (from, to) = (stance(sheet, leg.from), stance(sheet, leg.end()))
  ink = placing.ink_of(village.landmarks, sheet)
  best_trail(from, to, village, sheet, trail => not stops_on_a_stroke(trail, ink))
}

// This is for one of two, who walks to its very end. That may be close to the sheet's edge.
pub fn trail_between(from: Vector, to: Vector, village: Village, sheet: Sheet) -> Trail {
  size = sheet.size()
  best_trail(
    from,
    to,
    village,
    sheet,
    trail => trail.all(at => 0.0 < at.x < size.x and at.y < size.y),
  )
}

// Tries a fan of curves, and takes the one that tramples least, of those that will do.
fn best_trail(
  from: Vector,
  to: Vector,
  village: Village,
  sheet: Sheet,
  will_do: fn(Trail) -> Bool,
) -> Trail {
  if from == to { return [from] }

  groves = village.groves.map(it => Obstacle(sheet.place(it.center), F64(it.radius + grove_margin)))
  obstacles = groves + village.landmarks.map(it => Obstacle(sheet.place(it.at) - Vector(0, 12), 60))
  for approaches in [usual_approaches, spare_approaches] {
    curves = fan(from, to, approaches).map(it => (cost(it, obstacles, sheet.size()), it))
    for (_, curve) in curves.sorted_by(it => it.0.to_int_clamped()) {
      trail = evenly_spaced(curve.map(at => outside(groves, at)))
      if enters_a_grove(trail, village, sheet) { continue }
      if will_do(trail) { return trail }
    }
  }

  panic("no curve makes a trail")
}

// A curve through a grove's middle is pushed out to both sides, and so cuts across it.
fn enters_a_grove(trail: Trail, village: Village, sheet: Sheet) -> Bool {
  village.groves.any(
    it => trail.any(at => (sheet.place(it.center) - at).length() <= F64(it.radius))
  )
}

fn stops_on_a_stroke(trail: Trail, ink: Ink) -> Bool {
  feet = trail[polite_stop(trail)]
  placing.hides_a_stroke(ink, at => traveler.may_cover(at - feet))
}

// Each curve comes in from one side, so that the traveler ends up beside what they've found.
const usual_approaches: List<Vector> = [
  Vector(-130, 25), Vector(130, 25), Vector(-170, -5), Vector(170, -5),
]

// These stop in a narrower gap between two things.
const spare_approaches: List<Vector> = [Vector(-90, 40), Vector(90, 40)]

fn fan(from: Vector, to: Vector, approaches: [Vector]) -> List<Trail> {
  var curves = List<Trail>()
  for approach in approaches {
    for swing in [60.0, -60.0, 130.0, -130.0, 220.0, -220.0] {
      controls = [from, from.toward(to, 0.3) + (to - from).sideways() * swing, to + approach, to]
      curves.push(List.filled_by(41, i => brush.on_curve(controls, F64(i) / 40.0)))
    }
  }

  curves
}

// Where a curve clips a grove, the trail follows the grove's edge.
fn outside(groves: [Obstacle], at: Vector) -> Vector {
  grove = groves.first_where(it => (at - it.center).length() < it.radius) else return at
  grove.center + (at - grove.center).unit() * grove.radius
}

fn cost(curve: [Vector], obstacles: [Obstacle], size: Vector) -> F64 {
  var total = 0.0
  for i in 1..curve.size {
    at = curve[i]
    trampling = obstacles.sum(it => max(it.radius - (at - it.center).length(), 0.0))
    overhang = max(30.0 - min(min(at.x, size.x - at.x), size.y + 15.0 - at.y), 0.0)
    total += (at - curve[i - 1]).length() * (1.0 + trampling * 0.4 + overhang * 4.0)
  }

  total
}

fn evenly_spaced(curve: [Vector]) -> Trail {
  var at = curve[0]
  var trail: Trail = [at]
  for target in curve {
    while (target - at).length() > spacing {
      at = at + (target - at).unit() * spacing
      trail.push(at)
    }
  }

  trail + [curve[curve.size - 1]]
}

// The outlines of the prints, left foot and right in turn.
pub fn footprints(trail: [Vector], role: Role) -> Text {
  var prints = List<Text>()
  for i in 1..trail.size by (if role == :traveler { 3 } else { 5 }) {
    ahead = (trail[i] - trail[i - 1]).unit()
    middle = trail[i] + ahead.sideways() * (if i % 2 == 0 { 3.8 } else { -3.8 })
    prints.push(if role == :traveler { sandal(middle, ahead) } else { clog(middle, ahead) })
  }

  prints.join(" ")
}

fn sandal(middle: Vector, ahead: Vector) -> Text {
  (heel, side) = (middle - ahead * 5.0, ahead.sideways())
  toe = heel + ahead * 13.0
  "M {heel.svg()} C {(toe + side * 8.5).svg()} {(toe - side * 8.5).svg()} {heel.svg()} Z"
}

// The friend takes longer steps, in clogs that leave two bars across the trail.
fn clog(middle: Vector, ahead: Vector) -> Text {
  (along, across) = (ahead * 1.7, ahead.sideways() * 6.5)
  [middle - ahead * 3.4, middle + ahead * 3.4]
    .map(at => [at - along - across, at - along + across, at + along + across, at + along - across])
    .map(corners => "M {corners.map(it => it.svg()).join(" ")} Z")
    .join(" ")
}
