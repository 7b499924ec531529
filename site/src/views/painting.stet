// A village with its walks on it. The game, the album and a saved file all show this same view.
import ../art/finishing
import ../art/paint { Pigment }
import ../art/sheet { Sheet }
import ../art/trail { Trail, footprints, trail_of }
import ../journey { Cue, pose_at, trodden }
import ../rules/puzzle { Card, Puzzle, gestures_of }
import ../rules/things { Thing }
import ../rules/village { Leg, Village }
import ./ink { Brushstroke, Layers }
import ./landscape { Backdrop, Landmarks }
import ./walker { Traveler }

// Any walks before these have faded away.
const walks_shown = 4

// `walks` has the rows that have been walked to the end, and `under_way` what's done of the next.
pub view Painting(
  number: Int,
  puzzle: Puzzle,
  sheet: Sheet,
  walks: [List<Card>],
  under_way: [Leg] = [],
) {
  live village = puzzle.village
  live tries = walks.map(row => @village.walk(gestures_of(row, puzzle.hand)))
  live route = @tries.last() else []
  live is_finished = @route.last()?.end() == puzzle.goal.at
  live visits = if @is_finished { @route } else { @tries.flat_map(legs => legs) + under_way }

  <Backdrop village={@village} sheet={sheet} seed={number} is_colored={@is_finished}/>
  <g fill={Pigment.ink.color} fill-opacity="0.13">
    for i, legs in @tries if i >= walks.size - walks_shown key i {
      <OldWalk village={@village} sheet={sheet} legs={legs}/>
    }
  </g>
  if @is_finished {
    <Road village={@village} sheet={sheet} route={@route}/>
  }
  <Landmarks
    village={@village}
    sheet={sheet}
    visited={things_found(@visits)}
    is_finished={@is_finished}
  />
  if @is_finished {
    <Traveler
      pose={pose_at(@route.map(leg => trail_of(leg, @village, sheet)), Cue.at_end([@route]))}
    />
    <Inscription number={number} route={@route}/>
  }
}

fn things_found(legs: [Leg]) -> List<Thing> { legs.filter_map(leg => leg.found?.thing) }

// The footprints go as far as the traveler did, which after a last find is a little short of it.
fn walked(village: Village, sheet: Sheet, legs: [Leg]) -> List<Trail> {
  trodden(legs.map(leg => trail_of(leg, village, sheet)), Cue.at_end([legs]))
}

view OldWalk(village: Village, sheet: Sheet, legs: [Leg]) {
  <path class="old-walk" d={walked(village, sheet, legs).map(it => footprints(it)).join(" ")}/>
}

view Road(village: Village, sheet: Sheet, route: [Leg]) {
  <g class="dries">
    <g transform="translate({sheet.size().x - 70.0} 50)">
      <Layers layers={finishing.evening_sky()}/>
    </g>
    for i, leg in route key i {
      <g transform="translate({sheet.place(leg.end()).svg()})">
        <Layers layers={finishing.glow()}/>
      </g>
    }
    for i, it in walked(village, sheet, route) key i {
      <g class="road"><Layers layers={finishing.road(it)}/></g>
    }
  </g>
}

view Inscription(number: Int, route: [Leg]) {
  live names = things_found(route).map(thing => thing.label)

  <g
    class="dries inscription"
    font-family="Iowan Old Style, Palatino Linotype, Palatino, Georgia, Liberation Serif, serif"
    font-style="italic"
    fill={Pigment.ink.color}
  >
    <text x="94" y="53" font-size="32">"To the {@names[@names.size - 1]}"</text>
    <text x="95" y="78" font-size="18">"by way of the {in_words(@names[..@names.size - 1])}"</text>
    for i, leg in route key i {
      <g transform="translate({109 + 36 * i} 106) scale(0.3)"><Brushstroke stroke={leg.stroke}/></g>
    }
    <g transform="translate(56 55) rotate(-3)">
      <Layers layers={finishing.seal()}/>
      <text
        y="7"
        font-size="22"
        font-style="normal"
        text-anchor="middle"
        fill={Pigment.paper.color}
      >
        "{number}"
      </text>
    </g>
  </g>
}

fn in_words(names: [Str]) -> Text {
  if names.size < 2 { return names.join("") }
  "{names[..names.size - 1].join(", ")} and {names[names.size - 1]}"
}
