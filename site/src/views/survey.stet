// What the traveler saw as they chose. A circle widens until it meets a match that's in sight.
import ../art/labels
import ../art/sheet { Sheet }
import ../art/vector { Vector }
import ../rules/reasons { Candidate, candidates }
import ../rules/sight { distance }
import ../rules/village { Leg, Village }

// This reaches past every corner of the sheet.
const horizon = 1400.0

// A brief one has only its circle.
pub view Survey(village: Village, leg: Leg, sheet: Sheet, part: F64, is_brief: Bool) {
  live eye = sheet.place(leg.from)
  live reach = if leg.found is none { horizon } else { distance(leg.from, leg.end()) }

  <g class="survey">
    <g class="shadows">
      for i, grove in village.groves if not is_brief key i {
        <path d={shadow(@eye, sheet.place(grove.center), F64(grove.radius))}/>
      }
    </g>
    <circle class="reach" cx={@eye.x} cy={@eye.y} r={(@reach * part).round()}/>
    for candidate in candidates(village, leg) if not is_brief key candidate.landmark.thing {
      <SightLine eye={@eye} target={sheet.place(candidate.landmark.at)} candidate={candidate}/>
    }
  </g>
}

view SightLine(eye: Vector, target: Vector, candidate: Candidate) {
  live gap = (target - eye).unit() * 42.0

  <g class="sight-line {candidate.verdict.name}">
    <path d="M {(eye + @gap).svg()} L {(target - @gap).svg()}"/>
  </g>
}

// These are apart from their diagram, which lies on the ground, so that they can go on top of
// everything. They keep off anyone whose feet are in `standing`.
pub view Labels(village: Village, leg: Leg, sheet: Sheet, standing: [Vector]) {
  live matches = candidates(village, leg)
  live places = labels.place_each(@matches.map(it => it.landmark.at), standing, village, sheet)

  <g class="labels">
    for i, candidate in @matches key candidate.landmark.thing {
      <text class={candidate.verdict.name} x={@places[i].x} y={@places[i].y + 8.0}>
        if candidate.verdict == :hidden { "hidden" } else { "{candidate.paces} paces" }
      </text>
    }
  </g>
}

// The ground that's behind a grove, between the two lines of sight that graze it.
fn shadow(eye: Vector, center: Vector, radius: F64) -> Text {
  away = center - eye
  spread = (radius / away.length()).asin()
  near = away.length() * spread.cos()
  (left, right) = (Vector.at_angle(away.angle() - spread), Vector.at_angle(away.angle() + spread))
  "M {(eye + left * horizon).svg()} L {(eye + left * near).svg()}"
    + " A {radius} {radius} 0 1 1 {(eye + right * near).svg()} L {(eye + right * horizon).svg()} Z"
}

// The eye, the center and each grazing point make a 3-4-5 triangle.
expect shadow(Vector(0, 0), Vector(50, 0), 30)
  == "M 1120.0 -840.0 L 32.0 -24.0 A 30 30 0 1 1 32.0 24.0 L 1120.0 840.0 Z"
