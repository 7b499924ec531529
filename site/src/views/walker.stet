// The travelers, and the strokes that hang in the air above them.
import ../acting/journey { Pose }
import ../art/paint { Pigment }
import ../art/sheet { Sheet }
import ../art/strokes
import ../art/trail { footprints }
import ../art/traveler
import ../art/vector { Vector }
import ../rules/puzzle { Role }
import ../rules/things { Stroke }
import ./ink { Brushstroke, Layers }

pub view Traveler(role: Role, pose: Pose) {
  <g class="traveler" data-role={role.name} transform="translate({pose.at.svg()})">
    <Figure role={role} pose={pose}/>
  </g>
}

// One of them by themselves, over their footprints, to show whose something is.
pub view Likeness(role: Role) {
  <svg class="likeness" data-role={role.name} viewBox="-28 -76 56 98" aria-hidden="true">
    <Figure role={role} pose={Pose { at: Vector {} }}/>
    <path
      d={footprints(List.filled_by(9, i => Vector(5.0 * F64(i) - 20.0, 10)), role)}
      fill={Pigment.of_prints(role).color}
    />
  </svg>
}

view Figure(role: Role, pose: Pose) {
  <g transform="scale({if pose.faces_left { -1 } else { 1 }} 1)">
    for i, swing in [26.0, -26.0] key i {
      <g transform="translate({swing / 8.0} 0) rotate({swing * pose.stride} 0 -20)">
        <Layers layers={traveler.leg()}/>
      </g>
    }
    <g transform="translate(0 {-2.0 * pose.stride.abs()}) rotate({32.0 * pose.bow} 0 -16)">
      <Layers layers={traveler.body(role)}/>
    </g>
  </g>
}

pub const air_scale = 0.52
const air_spacing = 50.0

// Where one of a row of strokes hangs, over a traveler whose feet are `at`.
pub fn in_the_air(sheet: Sheet, at: Vector, index: Int, count: Int) -> Vector {
  half = air_spacing * F64(count - 1) / 2.0
  middle = at.x.clamp(half + 35.0, sheet.size().x - half - 35.0)
  Vector(middle - half + air_spacing * F64(index), at.y - 106.0)
}

// A mask follows the hand along the stroke, so that it seems to be painted.
pub view AirStroke(stroke: Stroke, role: Role, card: Int, at: Vector, scale: F64) {
  <g transform="translate({at.svg()}) scale({scale})">
    <mask
      id="hand-{Int(role)}-{card}"
      maskUnits="userSpaceOnUse"
      x="-60"
      y="-60"
      width="120"
      height="120"
    >
      <path class="hand-path" d={strokes.spine(stroke)} pathLength="1"/>
    </mask>
    <g class="floating" mask="url(#hand-{Int(role)}-{card})"><Brushstroke stroke={stroke}/></g>
  </g>
}
