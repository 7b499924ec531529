// Turns a thin line into the outline that a brush would leave, swelling and tapering as it goes.
import math { pi }
import ./vector { Vector }

const points_per_curve = 12

// Reads an SVG path of M, L, Q and C commands, with spaces between all of its parts. Each M lifts
// the brush and begins another line.
pub fn lines_of(path: Str) -> List<List<Vector>> {
  words = path.split(' ').list()
  var lines = List<List<Vector>>()
  var at = 0
  while at < words.size {
    points = List.filled_by(
      point_count(words[at]),
      i => Vector(number(words[at + 2 * i + 1]), number(words[at + 2 * i + 2])),
    )
    if words[at] == "M" {
      lines.push(points)
    } else {
      add_curve(edit lines[lines.size - 1], points)
    }

    at += 1 + 2 * points.size
  }

  lines
}

fn point_count(command: Str) -> Size {
  match command {
    "M" | "L" => 1
    "Q" => 2
    "C" => 3
    else => panic("a drawing has a command that the brush doesn't know")
  }
}

fn number(word: Str) -> F64 { word.to_float() else panic("a drawing is missing a number") }

fn add_curve(edit line: List<Vector>, controls: [Vector]) {
  curve: List<Vector> = [line[line.size - 1]] + controls
  for step in 1..=points_per_curve {
    line.push(on_curve(curve, F64(step) / F64(points_per_curve)))
  }
}

// This is de Casteljau's method, which suits a Bézier curve with any number of control points.
pub fn on_curve(controls: [Vector], part: F64) -> Vector {
  if controls.size == 1 { return controls[0] }
  on_curve(List.filled_by(controls.size - 1, i => controls[i].toward(controls[i + 1], part)), part)
}

// How hard the brush is pressed, part of the way along a line. It lands firmly and lifts slowly.
fn pressure(part: F64) -> F64 {
  landing = min(0.35 + part * 9.0, 1.0)
  landing * (1.0 - 0.62 * part * part) * (1.0 + 0.1 * (part * 11.0).sin())
}

// The band between two edges, which `edges` gives as distances to the side of the line.
fn ribbon(line: [Vector], edges: fn(F64) -> (F64, F64)) -> Text {
  var out = List<Text>(), back = List<Text>()
  for i, point in line {
    side = (line[min(i + 1, line.size - 1)] - line[max(i - 1, 0)]).sideways()
    (left, right) = edges(F64(i) / F64(max(line.size - 1, 1)))
    out.push((point + side * left).svg())
    back.push((point + side * right).svg())
  }

  "M {out.join(" ")} {back.reversed().join(" ")} Z"
}

// The mark of a brush that's full of ink.
pub fn wet(path: Str, width: F64) -> Text {
  lines_of(path)
    .map(line => ribbon(line, part => {
      half = pressure(part) * width / 2.0
      (-half, half)
    }))
    .join(" ")
}

// How far along a line each bristle gets before its ink gives out.
const bristle_reach = [0.9, 1.0, 0.8, 0.98, 1.0, 0.86, 0.95]

// The mark of a brush that's running dry, whose bristles part and let the paper show.
// The less of a load it has, the more streaks there are.
pub fn dry(line: [Vector], width: F64, load: F64 = 0.72) -> Text {
  count = F64(bristle_reach.size)
  var bristles = List<Text>()
  for i, reach in bristle_reach {
    bristles.push(ribbon(line, part => {
      spread = width * pressure(part * 0.8)
      middle = spread * ((F64(i) + 0.5) / count - 0.5)
      flicker = 1.0 + 0.35 * (part * 5.0 * pi + F64(i) * 2.4).sin()
      half = spread / count * max(1.0 - (part / reach).powi(5), 0.0) * flicker * load
      (middle - half, middle + half)
    }))
  }

  bristles.join(" ")
}

// An oval touch of the brush's tip.
pub fn dab(x: F64, y: F64, half_width: F64, half_height: F64) -> Text {
  (left, right) = (Vector(x - half_width, y).svg(), Vector(x + half_width, y).svg())
  radii = Vector(half_width, half_height).svg()
  "M {left} A {radii} 0 0 0 {right} A {radii} 0 0 0 {left} Z "
}
