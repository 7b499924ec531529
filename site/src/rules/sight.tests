const grove = Grove { center: Point { x: 500, y: 500 }, radius: 50 }

fn at(x: Coordinate, y: Coordinate) -> Point { Point { x, y } }

test "a grove hides what's behind it, and nothing before it or beside it" {
  expect grove.hides(at(100, 500), at(900, 500))
  expect not grove.hides(at(100, 500), at(400, 500))
  expect not grove.hides(at(600, 500), at(900, 500))
  expect grove.hides(at(100, 549), at(900, 549))
  expect not grove.hides(at(100, 550), at(900, 550))
}

test "sight agrees with creeping along the line" (from: Point, to: Point, trees: Grove) {
  var closest = F64.infinity()
  for step in 0..=1000 {
    x = F64(from.x) + F64((to.x - from.x) * step) / 1000.0
    y = F64(from.y) + F64((to.y - from.y) * step) / 1000.0
    closest = min(closest, (x - F64(trees.center.x)).hypot(y - F64(trees.center.y)))
  }

  // The closest step is less than one unit from the line's closest point.
  if trees.hides(from, to) {
    expect closest < F64(trees.radius) + 1.0
  } else {
    expect closest > F64(trees.radius) - 0.001
  }
}
