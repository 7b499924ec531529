// The traveler and their friend each face right, with their feet at the origin.
import ../rules/puzzle { Role }
import ./brush { dab }
import ./paint { Layer, daubs, lines, spots }
import ./vector { Vector }

// Whether a point is in the box that holds them, whichever way they face.
pub fn may_cover(at: Vector, margin: Vector = Vector {}) -> Bool {
  at.x.abs() <= 26.0 + margin.x and -73.0 - margin.y <= at.y <= margin.y
}

pub fn leg() -> List<Layer> { [daubs(:ink, "M 0 -18 L 0 -1 L 7 0", 5.5)] }

// This moves, so it has no washes, which are slow to paint.
pub fn body(role: Role) -> List<Layer> {
  if role == :traveler { with_hat_and_staff() } else { with_bun_and_bundle() }
}

fn with_bun_and_bundle() -> List<Layer> {
  robe = "M -4 -47 Q -10 -38 -8 -30 L -17 -11 Q 1 -6 19 -11 L 10 -30 Q 13 -38 8 -47 Z"
  [
    daubs(:umber, "M 20 -35 L -22 -62", 3),
    spots(:moss, dab(-17, -49, 8.5, 9), 1),
    spots(:indigo, robe, 1),
    spots(:paper, "M -8 -33 L 10 -33 L 11 -27 L -9 -27 Z", 0.9),
    spots(:umber, dab(0, -68, 5, 5) + dab(2, -56, 9.5, 9), 1),
    spots(:paper, dab(5, -53, 7, 7), 1),
    spots(:ochre, dab(5, -53, 7, 7), 0.35),
    spots(:ink, dab(8, -54, 1.1, 1.3)),
    lines("M -9 -27 L -17 -11 Q 1 -6 19 -11 M 2 -43 Q 7 -33 17 -37 M -8 -72 L 9 -66", 2.2),
  ]
}

fn with_hat_and_staff() -> List<Layer> {
  robe = "M -5 -50 Q -13 -34 -15 -12 Q 0 -7 13 -13 Q 11 -36 6 -50 Z"
  hat = "M -24 -57 Q -10 -70 1 -73 Q 13 -70 26 -59 Q 0 -54 -24 -57 Z"
  [
    spots(:indigo, dab(-15, -38, 10, 11), 1),
    spots(:vermilion, robe, 1),
    spots(:paper, dab(2, -53, 7.5, 7.5), 1),
    spots(:ochre, dab(2, -53, 7.5, 7.5), 0.35),
    spots(:ink, dab(6, -53, 1.1, 1.3)),
    spots(:ochre, hat, 1),
    lines("M -24 -57 Q -10 -70 1 -73 Q 13 -70 26 -59 M -24 -57 Q 0 -54 26 -59", 2),
    lines("M -6 -47 Q -13 -34 -15 -12 M -11 -28 Q 0 -25 11 -28 M -1 -42 Q 4 -31 17 -35", 2.4),
    daubs(:umber, "M 20 -50 L 17 -3", 3),
  ]
}
