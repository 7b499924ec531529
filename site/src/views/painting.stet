// A village with its walks on it. The game, the album and a saved file all show this same view.
import ../acting/actors { cast, last_cue }
import ../art/finishing
import ../art/paint { Pigment }
import ../art/sheet { Sheet }
import ../art/trail { footprints }
import ../rules/puzzle { Card, Puzzle, Role, gestures_of }
import ../rules/things { Thing }
import ../rules/village { Leg }
import ./ink { Brushstroke, Layers }
import ./landscape { Backdrop, Landmarks }
import ./walker { Traveler }

// Only this many of the latest walks leave footprints. Any before them have faded away.
const walks_shown = 4

// `walks` has the rows that have been walked to the end, and `under_way` what's done of the next.
pub view Painting(
  number: Int,
  puzzle: Puzzle,
  sheet: Sheet,
  walks: [List<Card>],
  under_way: [Leg] = [],
) {
  live village = puzzle.village
  live begun_at = things_begun_at(puzzle)
  live tries = walks.map(row => puzzle.routes(gestures_of(row, puzzle.hand)))
  live routes = @tries.last() else []
  live is_finished = walks.last() is some(row) and puzzle.is_way(row)
  live visits = if @is_finished {
    @routes.flat_map(legs => legs)
  } else {
    @tries.flat_map(it => it.flat_map(legs => legs)) + under_way
  }

  <Backdrop village={@village} sheet={sheet} seed={number} is_colored={@is_finished}/>
  <g fill-opacity="0.13">
    for i, tried in @tries if i >= walks.size - walks_shown key i {
      <OldWalk puzzle={puzzle} sheet={sheet} routes={tried}/>
    }
  </g>
  if @is_finished {
    <Road puzzle={puzzle} sheet={sheet} routes={@routes}/>
  }
  <Landmarks
    village={@village}
    sheet={sheet}
    visited={things_found(@visits) + @begun_at}
    is_finished={@is_finished}
  />
  if @is_finished {
    for actor in cast(puzzle, @routes, sheet) {
      <Traveler role={actor.role} pose={actor.pose(last_cue(puzzle, @routes))}/>
    }
    <Inscription number={number} puzzle={puzzle} routes={@routes}/>
  }
}

pub fn title(puzzle: Puzzle) -> Text {
  "To the {puzzle.errands().map(it => it.goal.thing.label).join(" and the ")}"
}

fn things_found(legs: [Leg]) -> List<Thing> { legs.filter_map(leg => leg.found?.thing) }

// Only a friend begins at a thing.
fn things_begun_at(puzzle: Puzzle) -> List<Thing> {
  starts = puzzle.errands().map(it => it.start)
  puzzle.village.landmarks.filter(it => starts.has(it.at)).map(it => it.thing)
}

// The footprints go as far as the traveler did, which after a last find is a little short of it.
view OldWalk(puzzle: Puzzle, sheet: Sheet, routes: [List<Leg>]) {
  for actor in cast(puzzle, routes, sheet) {
    <path
      class="old-walk"
      fill={Pigment.of_prints(actor.role).color}
      d={actor.trodden(last_cue(puzzle, routes)).map(it => footprints(it, actor.role)).join(" ")}
    />
  }
}

view Road(puzzle: Puzzle, sheet: Sheet, routes: [List<Leg>]) {
  <g class="dries">
    <g transform="translate({sheet.size().x - 70.0} 50)">
      <Layers layers={finishing.evening_sky()}/>
    </g>
    for i, leg in routes.flat_map(legs => legs) if leg.found is not none key i {
      <g transform="translate({sheet.place(leg.end()).svg()})">
        <Layers layers={finishing.glow()}/>
      </g>
    }
    for actor in cast(puzzle, routes, sheet) {
      for i, it in actor.trodden(last_cue(puzzle, routes)) if it.size > 1 key i {
        <g class="road" data-role={actor.role.name}>
          <Layers layers={finishing.road(it, actor.role)}/>
        </g>
      }
    }
  </g>
}

view Inscription(number: Int, puzzle: Puzzle, routes: [List<Leg>]) {
  <g
    class="dries inscription"
    font-family="Iowan Old Style, Palatino Linotype, Palatino, Georgia, Liberation Serif, serif"
    font-style="italic"
    fill={Pigment.ink.color}
  >
    if puzzle.party() == :one {
      <text x="94" y="53" font-size="32">{title(puzzle)}</text>
      <text x="95" y="78" font-size="18">{by_way_of(routes[0])}</text>
    } else {
      <text x="94" y="48" font-size="28">{title(puzzle)}</text>
      for who, legs in routes key who {
        <text x="95" y={68 + 17 * who} font-size="15">
          "the {Role.all[who].name} {by_way_of(legs)}"
        </text>
      }
    }
    for i, leg in routes[0] key i {
      <g transform="translate({109 + 36 * i} 106) scale(0.3)"><Brushstroke stroke={leg.stroke}/></g>
    }
    <g transform="translate(56 55) rotate(-3)">
      <Layers layers={finishing.seal()}/>
      <text
        y="7"
        font-size="22"
        font-style="normal"
        text-anchor="middle"
        fill={Pigment.paper.color}
      >
        "{number}"
      </text>
    </g>
  </g>
}

fn by_way_of(legs: [Leg]) -> Text {
  names = things_found(legs).map(thing => thing.label)
  if names.size == 1 {
    "straight there"
  } else {
    "by way of the {in_words(names[..names.size - 1])}"
  }
}

fn in_words(names: [Str]) -> Text {
  if names.size < 2 { return names.join("") }
  "{names[..names.size - 1].join(", ")} and {names[names.size - 1]}"
}
