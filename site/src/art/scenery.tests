import ../rules/model { matches_in_sight, viewpoints }
import ../rules/seeding { last_village, puzzle_for }
import ../rules/sight { Grove }
import ../rules/things { Stroke }
import ../rules/village { Village }
import ./sheet { Sheet }

// A leaf, or with no size, a point on a trunk's outline.
data Oval { middle: Vector, radii: Vector = Vector {} }

fn read_pair(words: [Str], at: Int) -> Vector? {
  Vector(try words[at].to_float(), try words[at + 1].to_float())
}

// Reads the paint back from a grove's outlines. A leaf's begins "M left A radii".
fn paint_of(trees: Grove) -> List<Oval> {
  var paint = List<Oval>()
  for layer in grove(F64(trees.radius), trees.center.x) {
    for shape in layer.outline.split('M') {
      words = shape.trim().split(' ').list()
      if words.size > 4 and words[2] == "A" {
        (some(left), some(radii)) =
          (read_pair(words, 0), read_pair(words, 3)) else panic("a leaf can't be read")
        paint.push(Oval { middle: left + Vector(radii.x, 0), radii })
      } else {
        for at in 0..words.size - 1 by 2 {
          paint.push(Oval { middle: read_pair(words, at) else panic("a trunk can't be read") })
        }
      }
    }
  }

  paint
}

// How far the paint reaches from the grove's middle, in a direction.
fn reach(paint: [Oval], toward: Vector) -> F64 {
  var furthest = 0.0
  for it in paint {
    bulge = Vector(it.radii.x * toward.x, it.radii.y * toward.y).length()
    furthest = max(furthest, dot(it.middle, toward) + bulge)
  }

  furthest
}

fn dot(a: Vector, b: Vector) -> F64 { a.x * b.x + a.y * b.y }

// Whether a line has paint on both sides as it passes. Its ends are measured from the grove.
fn looks_blocked(paint: [Oval], from: Vector, to: Vector) -> Bool {
  line = to - from
  if dot(from, line) >= 0.0 or dot(to, line) <= 0.0 { return false }
  nearest = line.sideways() * dot(from, line.sideways())
  nearest.length() <= reach(paint, nearest.unit())
}

test "in every village, the traveler picks the nearest match that looks to be clear of the trees" {
  set_time_limit(400s)
  village = puzzle_for(each(1..=last_village)).village
  groves = village.groves.map(it => (it.center, paint_of(it)))
  treeless = Village { ..village, groves: [] }
  for from in viewpoints(village) {
    for stroke in Stroke.all {
      matches = matches_in_sight(treeless, from, stroke)
      for sheet in Sheet.all {
        by_eye = matches.first_where(
          it => not groves.any(
            ((center, paint)) => looks_blocked(
              paint,
              sheet.place(from) - sheet.place(center),
              sheet.place(it.at) - sheet.place(center),
            )
          )
        )
        expect village.pick(from, stroke) == by_eye
      }
    }
  }
}
