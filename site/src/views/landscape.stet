// A village, as it's painted on a sheet.
import ../art/paint { Pigment }
import ../art/scenery
import ../art/sheet { Sheet }
import ../rules/things { Thing, marks }
import ../rules/village { Village }
import ./ink { Layers, Portrait }

// The page draws this once, and every range of hills refers to it.
pub view Haze() {
  <linearGradient id="haze" x2="0" y2="1">
    <stop offset="0" stop-color={Pigment.indigo.color} stop-opacity="0.5"/>
    <stop offset="0.95" stop-color={Pigment.jade.color} stop-opacity="0"/>
  </linearGradient>
}

pub view Backdrop(village: Village, sheet: Sheet, seed: Int, is_colored: Bool) {
  live taken =
    village.landmarks.map(it => it.at) + village.groves.map(it => it.center) + [village.start]

  <rect width={sheet.size().x} height={sheet.size().y} fill={Pigment.paper.color}/>
  for i, height in [135.0, 95.0, 55.0] key i {
    <path
      d={scenery.ridge(sheet.size().x, height, seed * 3 + i)}
      fill="url(#haze)"
      opacity={(0.45 + 0.2 * F64(i)) * (if is_colored { 1.0 } else { 0.6 })}
      filter="url(#bleed)"
    />
  }
  <Layers
    layers={scenery.meadow(sheet.size(), @taken.map(it => sheet.place(it)), seed)}
    is_colored={is_colored}
  />
}

// A landmark is in plain ink until the traveler has been to see it. In a finished painting,
// the others sink back into the paper.
pub view Landmarks(village: Village, sheet: Sheet, visited: [Thing], is_finished: Bool) {
  for i, grove in village.groves key i {
    <g class="grove" transform="translate({sheet.place(grove.center).svg()})">
      <Layers layers={scenery.grove(F64(grove.radius), grove.center.x)} is_colored={is_finished}/>
    </g>
  }
  for landmark in village.landmarks key landmark.thing {
    <g
      class="landmark"
      opacity={if is_finished and not visited.has(landmark.thing) { "0.4" }}
      data-thing={landmark.thing.name}
      role="img"
      aria-label={describe(landmark.thing)}
      transform="translate({sheet.place(landmark.at).svg()})"
    >
      <Portrait thing={landmark.thing} is_colored={visited.has(landmark.thing)}/>
    </g>
  }
}

fn describe(thing: Thing) -> Text {
  "{thing.label}: {marks(thing).map(it => it.stroke.label).join(" and ")}"
}
