// Scatters a village over the page, so that no choice in it is too close to call by eye.
import random { Rng }
import ./sight { Grove, Point, distance }
import ./things { Stroke, Thing, marks }
import ./village { Landmark, Village }

pub const field_width = 1000
pub const field_height = 700

const margin = 75
const landmark_spacing = 138.0
const grove_clearance = 72.0

// The runner-up has to be this many times as far away as the match that's picked.
const clear_lead = 1.15

// A line of sight that matters has to miss a grove's edge, or cut into it, by this much.
const edge_doubt = 12

// A thing that fits nowhere is left out, so the village may have fewer than it was given.
pub fn scatter(edit rng: Rng, things: [Thing], grove_count: Int) -> Village {
  var village = Village { start: Point { x: 130, y: rng.between(200, 500) } }
  for _ in 0..grove_count { plant_grove(edit village, edit rng) }
  for thing in things { place(edit village, edit rng, thing) }
  village
}

fn random_point(edit rng: Rng, inset: Int) -> Point {
  Point { x: rng.between(inset, field_width - inset), y: rng.between(inset, field_height - inset) }
}

fn plant_grove(edit village: Village, edit rng: Rng) {
  for _ in 0..30 {
    grove = Grove { center: random_point(edit rng, 2 * margin), radius: rng.between(52, 72) }
    if distance(grove.center, village.start) > 200.0
        and village.groves.all(other => distance(other.center, grove.center) > 200.0) {
      village.groves.push(grove)
      return
    }
  }
}

fn place(edit village: Village, edit rng: Rng, thing: Thing) {
  for _ in 0..200 {
    at = random_point(edit rng, margin)
    if not has_space(village, at) { continue }
    village.landmarks.push(Landmark { thing, at })
    if is_still_clear(village, Landmark { thing, at }) { return }
    _ = village.landmarks.pop()
  }
}

fn has_space(village: Village, at: Point) -> Bool {
  distance(at, village.start) >= landmark_spacing + 20.0
    and village.landmarks.all(other => distance(at, other.at) >= landmark_spacing)
    and village.groves.all(
      grove => distance(at, grove.center) >= F64(grove.radius) + grove_clearance
    )
}

// A new landmark adds choices of its own, and may change any other choice among its strokes.
fn is_still_clear(village: Village, added: Landmark) -> Bool {
  viewpoints = village.landmarks.map(it => it.at) + [village.start]
  Stroke.all.all(stroke => is_clear_choice(village, added.at, stroke))
    and marks(added.thing)
      .all(mark => viewpoints.all(from => is_clear_choice(village, from, mark.stroke)))
}

// The pick would stay in sight if the groves were larger, and have no rival if they were smaller.
fn is_clear_choice(village: Village, from: Point, stroke: Stroke) -> Bool {
  glimpsed = village.landmarks.filter(
    it => it.at != from
      and it.thing.has_shape(stroke)
      and is_in_sight(village, from, it.at, -edge_doubt)
  )
  picked = village.pick(from, stroke) else return glimpsed.is_empty()
  is_in_sight(village, from, picked.at, edge_doubt)
    and glimpsed.all(
      it => it == picked or distance(from, it.at) >= clear_lead * distance(from, picked.at)
    )
}

fn is_in_sight(village: Village, from: Point, to: Point, growth: Int) -> Bool {
  not village.groves.any(grove => Grove { ..grove, radius: grove.radius + growth }.hides(from, to))
}
