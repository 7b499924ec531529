// The parts of a landscape that can't be mimed. None of them has a black stroke in it.
import math { tau }
import random { Rng }
import ./brush { dab }
import ./paint { Layer, lines, spots, wash }
import ./sheet { sky_height }
import ./vector { Vector }

fn somewhere(edit rng: Rng, low: F64, high: F64) -> F64 { low + (high - low) * rng.float() }

// The leaves fill the grove's circle, since that circle is just what blocks the view.
pub fn grove(radius: F64, seed: Int) -> List<Layer> {
  var rng = random.new(seed)
  var trunks = List<Text>()
  for offset in [-0.42, -0.05, 0.36] {
    foot = Vector(offset, 1.0 - offset.abs() * 0.3) * radius
    fork = foot + Vector(somewhere(edit rng, -7, 7), -radius * 0.45)
    trunks.push("M {foot.svg()} Q {fork.svg()} {(fork + Vector(-13, -26)).svg()}")
    trunks.push("M {foot.svg()} Q {fork.svg()} {(fork + Vector(14, -20)).svg()}")
  }

  [
    wash(:jade, leaves(edit rng, radius, 60, 20), 0.25),
    lines(trunks.join(" "), 3.2),
    wash(:moss, leaves(edit rng, radius, 70, 11), 0.45),
    wash(:jade, leaves(edit rng, radius, 70, 8), 0.5),
    wash(:ink, leaves(edit rng, radius, 55, 4.5), 0.42),
  ]
}

// These leave a gap at the bottom, where the trunks show.
fn leaves(edit rng: Rng, radius: F64, count: Int, size: F64) -> Text {
  var outline = ""
  for _ in 0..count {
    at = Vector.at_angle(tau * rng.float()) * ((radius - size * 0.6) * rng.float().pow(0.4))
    if at.y > radius * 0.52 and at.x.abs() < radius * 0.55 { continue }
    width = size * somewhere(edit rng, 0.7, 1.25)
    outline += dab(at.x, at.y, width, width * 0.6)
  }

  outline
}

// The outline of a range of far hills. It sinks toward the left, to leave room for the inscription.
pub fn ridge(width: F64, height: F64, seed: Int) -> Text {
  var rng = random.new(seed)
  phase = tau * rng.float()
  var points = List<Text>()
  for step in 0..=80 {
    part = F64(step) / 80.0
    swell = 0.62 + 0.26 * (part * 17.0 + phase).sin() + 0.1 * (part * 43.0 + phase * 3.0).sin()
    rise = height * swell * min(part * part * 2.6, 1.0) * min((1.0 - part) * 9.0, 1.0)
    points.push(Vector(width * part, sky_height + 15.0 - rise - 2.5 * rng.float()).svg())
  }

  "M {points.join(" ")} Z"
}

// Pale ground under each landmark, and tufts of grass wherever there's room.
pub fn meadow(size: Vector, taken: [Vector], seed: Int) -> List<Layer> {
  var rng = random.new(seed)
  var ground = "", tufts = ""
  for at in taken {
    ground += dab(at.x + somewhere(edit rng, -14, 14), at.y + 38.0, 62, 11)
    ground += dab(at.x + somewhere(edit rng, -30, 30), at.y + 50.0, 44, 6)
  }

  for _ in 0..70 {
    at = Vector(
      somewhere(edit rng, 30, size.x - 30.0),
      somewhere(edit rng, sky_height + 30.0, size.y - 20.0),
    )
    if taken.all(other => (other - at).length() > 90.0) { tufts += tuft(edit rng, at) }
  }

  [wash(:umber, ground, 0.09), spots(:jade, tufts, 0.4)]
}

fn tuft(edit rng: Rng, at: Vector) -> Text {
  var blades = List<Text>()
  for lean in [-1.0, 0.2, 1.1] {
    root = at + Vector(lean * 3.0, 0)
    tip = root + Vector(lean * 5.0, -somewhere(edit rng, 6, 14))
    blades.push("M {root.svg()} Q {(root + Vector(0, -5)).svg()} {tip.svg()}")
  }

  brush.wet(blades.join(" "), 1.8)
}
