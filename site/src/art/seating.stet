// Where two travelers stand. Each has a spot of their own beside every thing, and none of the
// traveler's is in the way of any of the friend's, so it doesn't matter where the other has got to.
import math { tau }
import ../rules/puzzle { Role }
import ../rules/sight { Point }
import ../rules/village { Landmark, Village }
import ./placing { is_nearest }
import ./sheet { Sheet }
import ./trail { grove_margin, stance }
import ./traveler
import ./vector { Vector }

pub type Seating { spots: Map<(Role, Point), Vector> }

// Where their feet go when they're at one of the village's places.
pub fn Seating.feet(self, role: Role, place: Point) -> Vector {
  @spots.get((role, place)) else panic("nobody stands there")
}

// The things with the least room round them choose first.
pub fn Seating.new(village: Village, sheet: Sheet) -> Seating {
  var spots = Map<(Role, Point), Vector>()
  spots[(:traveler, village.start)] = stance(sheet, village.start)
  choices = village.landmarks.map(it => (it, spots_beside(it, usual_offsets, village, sheet)))
  for (landmark, open) in choices.sorted_by(it => it.1.size) {
    (first, second) = best_pair(open, spots)
      else best_pair(open + spots_beside(landmark, spare_offsets, village, sheet), spots)
      else panic("there's no room for two")
    spots[(:traveler, landmark.at)] = first
    spots[(:friend, landmark.at)] = second
  }

  Seating { spots }
}

// The first two that are clear of each other, and of the other's spots elsewhere.
fn best_pair(open: [Vector], taken: Map<(Role, Point), Vector>) -> (Vector, Vector)? {
  for first in open.filter(it => is_free(it, :traveler, taken)) {
    second = open.first_where(it => are_clear(it, first) and is_free(it, :friend, taken))
    return (first, second else continue)
  }

  none
}

fn is_free(feet: Vector, role: Role, taken: Map<(Role, Point), Vector>) -> Bool {
  taken.all((key, other) => key.0 == role or are_clear(feet, other))
}

fn are_clear(a: Vector, b: Vector) -> Bool {
  (a.x - b.x).abs() >= 58.0 or (a.y - b.y).abs() >= 80.0
}

// Rings of spots round a thing's foot, with those to its sides first.
fn rings(reaches: [F64]) -> List<Vector> {
  reaches
    .flat_map(reach => List.filled_by(32, i => Vector.at_angle(tau * F64(i) / 32.0) * reach))
    .map(it => Vector(it.x.round(), it.y.round()))
    .sorted_by(it => (-it.x.abs().to_int_clamped(), it.x.to_int_clamped()))
}

const usual_offsets = rings([84.0, 70.0])

// These are for a thing that's hemmed in.
const spare_offsets = rings([100.0])

// A spot has the number of points of ink that it hides, and whether another thing is nearly as
// near.
data Spot { feet: Vector, ink_hidden: Int, is_between_two: Bool }

// Someone who's beside a thing can't hide the strokes of one that's this far from it.
const out_of_reach = 260.0

// The spots that will do, with those that hide the least ink first. Nobody hides over a sixth of a
// stroke, so that two can't hide over a third.
fn spots_beside(
  landmark: Landmark,
  offsets: [Vector],
  village: Village,
  sheet: Sheet,
) -> List<Vector> {
  middle = sheet.place(landmark.at)
  nearby = village.landmarks.filter(it => (sheet.place(it.at) - middle).length() < out_of_reach)
  ink = placing.ink_of(nearby, sheet)
  var spots = List<Spot>()
  for offset in offsets {
    feet = stance(sheet, landmark.at) + offset
    if not is_open_ground(feet, village, sheet) { continue }
    if not is_nearest(landmark.at, waist(feet), village, sheet) { continue }
    is_between_two = not is_nearest(landmark.at, waist(feet), village, sheet, lead: 1.3)
    hidden = ink.map(line => (line.count(at => traveler.may_cover(at - feet)), line.size))
    if hidden.all(((count, size)) => count * 6 <= size) {
      spots.push(Spot { feet, ink_hidden: hidden.sum(((count, _)) => count), is_between_two })
    }
  }

  spots.sorted_by(it => (it.ink_hidden, it.is_between_two)).map(it => it.feet)
}

fn waist(feet: Vector) -> Vector { feet - Vector(0, 36) }

fn is_open_ground(feet: Vector, village: Village, sheet: Sheet) -> Bool {
  28.0 <= feet.x <= sheet.size().x - 28.0
    and feet.y <= sheet.size().y - 6.0
    and village.groves.all(
      it => [feet, waist(feet)].all(
        at => (sheet.place(it.center) - at).length() > F64(it.radius + grove_margin)
      )
    )
}
