fn on_road(thing: Thing, x: Int) -> Landmark { Landmark { thing, at: Point { x, y: 100 } } }

// The far things come first, so that taking the first match would be wrong.
const road = Village {
  start: Point { x: 300, y: 100 },
  landmarks: [
    on_road(:bridge, 700), on_road(:stream, 900), on_road(:kettle, 600), on_road(:cat, 100),
  ],
}

fn visits(village: Village, gestures: [Stroke]) -> Text {
  village.walk(gestures).map(leg => leg.found?.thing.label else "nothing").join(", ")
}

test "the same gesture means different things in different places" {
  expect visits(road, [:arch]) == "cat"
  expect visits(road, [:ripple, :arch, :ripple]) == "kettle, bridge, kettle"
}

test "a repeated gesture leads on to the next thing with that shape" {
  expect visits(road, [:arch, :arch, :arch]) == "cat, bridge, cat"
}

test "a thing with two strokes answers to both" { expect visits(road, [:curl]) == "cat" }

test "a nearer match is passed over when a grove hides it" {
  wooded = Village { ..road, groves: [Grove { center: Point { x: 200, y: 110 }, radius: 40 }] }
  expect visits(wooded, [:arch, :arch]) == "bridge, nothing"
}

test "a gesture that matches nothing is spent standing still" {
  expect visits(road, [:ripple, :ring, :arch]) == "kettle, nothing, bridge"
  expect road.destination([:ring]) == road.start
  expect road.destination([]) == road.start
}

test "a tie goes to the first landmark" {
  expect visits(Village { ..road, start: Point { x: 400, y: 100 } }, [:arch]) == "bridge"
}
