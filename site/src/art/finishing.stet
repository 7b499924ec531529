// What's added to a painting when the traveler arrives.
import math { tau }
import random
import ../rules/puzzle { Role }
import ./brush { dab }
import ./paint { Layer, Pigment, lines, spots, wash }
import ./trail { Trail, footprints }
import ./vector { Vector }

// One leg's footprints spread into a single broad stroke, with petals fallen along it.
pub fn road(trail: Trail, role: Role) -> List<Layer> {
  var rng = random.new(trail.size)
  var petals = "", spatter = ""
  for at in trail {
    near = at + Vector.at_angle(tau * rng.float()) * (16.0 + 26.0 * rng.float())
    size = 1.0 + 2.2 * rng.float()
    if rng.chance(0.22) {
      petals += dab(near.x, near.y, size + 1.2, size)
    } else if rng.chance(0.16) {
      spatter += dab(near.x, near.y, size * 0.6, size * 0.6)
    }
  }

  pigment = Pigment.of_prints(role)
  [
    wash(:indigo, brush.dry(trail, 66, load: 0.6), 0.12),
    spots(pigment, brush.dry(trail, 40, load: 0.4), 0.12),
    spots(pigment, brush.dry(trail, 31, load: 0.2), 0.22),
    spots(pigment, footprints(trail, role) + spatter, 0.8),
    spots(:vermilion, petals, 0.5),
  ]
}

pub fn glow() -> List<Layer> {
  [wash(:ochre, dab(0, 0, 80, 70), 0.1), wash(:ochre, dab(5, 3, 64, 58), 0.1)]
}

// These are drawn round the sun's middle.
pub fn evening_sky() -> List<Layer> {
  [
    wash(:vermilion, dab(0, 0, 25, 25), 0.85),
    lines(
      "M -62 -8 Q -55 -12 -50 -4 Q -46 -14 -38 -14 M -88 -22 Q -83 -25 -79 -19 Q -76 -27 -70 -27",
      2,
    ),
  ]
}

pub fn seal() -> List<Layer> {
  square = "M -21 -21 L 21 -21 L 21 21 L -21 21 Z"
  [wash(:vermilion, square, 1), spots(:vermilion, square, 0.6)]
}
