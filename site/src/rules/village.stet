// A village, and how a traveler finds their way through it.
import ./sight { Grove, Point, squared_distance }
import ./things { Stroke, Thing }

pub data Landmark { thing: Thing, at: Point }
pub data Village { start: Point, landmarks: List<Landmark> = [], groves: List<Grove> = [] }

// The same village, for someone who sets out from another place in it.
pub fn Village.starting_at(self, start: Point) -> Village { Village { ..self, start } }

// The traveler looks outward, so they don't see the thing that they're standing at.
pub fn Village.can_see(self, from: Point, to: Point) -> Bool {
  claim result == (from != to and every grove in @groves { not grove.hides(from, to) })

  from != to and not @groves.any(grove => grove.hides(from, to))
}

// What a traveler at `from` takes a gesture to mean. A tie goes to the first in the list.
pub fn Village.pick(self, from: Point, stroke: Stroke) -> Landmark? {
  // They pick something that's there, has the shape, and is in sight.
  claim if result is some(picked) {
    @landmarks.has(picked) and picked.thing.has_shape(stroke) and @can_see(from, picked.at)
  }

  // They never overlook a match that's in sight, or pass it for one that's further off.
  claim every other in @landmarks {
    if other.thing.has_shape(stroke) and @can_see(from, other.at) {
      result is some(picked)
        and squared_distance(from, picked.at) <= squared_distance(from, other.at)
    }
  }

  @landmarks
    .filter(it => it.thing.has_shape(stroke) and @can_see(from, it.at))
    .min_by(it => squared_distance(from, it.at))
}

// What came of one gesture. If nothing was found, the traveler stays where they are.
pub data Leg { from: Point, stroke: Stroke, found: Landmark? }

pub fn Leg.end(self) -> Point { @found?.at else @from }

pub fn Village.walk(self, gestures: [Stroke]) -> List<Leg> {
  // Each gesture is followed in its turn, from wherever the one before it led.
  claim result.size == gestures.size
  claim every i, leg in result {
    leg.stroke == gestures[i]
      and leg.from == (if i == 0 { @start } else { result[i - 1].end() })
      and leg.found == @pick(leg.from, leg.stroke)
  }

  claim every i, leg in result { leg.end() == place_after(self, gestures, i + 1) }

  var legs = List<Leg>()
  for stroke in gestures {
    from = legs.last()?.end() else @start
    legs.push(Leg { from, stroke, found: @pick(from, stroke) })
  }

  legs
}

// Where the first `count` gestures leave the traveler, with no mention of legs.
spec fn place_after(village: Village, gestures: [Stroke], count: Int) -> Point {
  if count <= 0 or count > gestures.size { return village.start }
  from = place_after(village, gestures, count - 1)
  if village.pick(from, gestures[count - 1]) is some(picked) { picked.at } else { from }
}

pub fn Village.destination(self, gestures: [Stroke]) -> Point {
  claim result == place_after(self, gestures, gestures.size)

  @walk(gestures).last()?.end() else @start
}
