// Everything that moves, drawn over the painting.
import ../art/question
import ../art/sheet { Sheet }
import ../art/trail { footprints, stance, trail_of }
import ../art/vector { Vector }
import ../game
import ../journey { Cue, Pose, pose_at, trodden }
import ../rules/puzzle { Card }
import ../rules/things { marks }
import ./survey { Survey }
import ./walker { AirStroke, Traveler, air_scale, in_the_air }

pub view Stage(sheet: Sheet) {
  live village = game.plan.puzzle.village
  live trails = game.legs.map(leg => trail_of(leg, @village, sheet))
  live pose = if game.phase == :planning {
    Pose { at: stance(sheet, @village.start) }
  } else {
    pose_at(@trails, game.cue)
  }

  // The last shrug's mark stays up while the player thinks, so it's placed for where the walk ends.
  live question_place = if game.legs.is_empty() {
    Vector {}
  } else {
    question.place(pose_at(@trails, Cue.at_end([game.legs])).at, @village, sheet)
  }

  if game.cue.act is :look | :walk {
    <Survey
      village={@village}
      leg={game.legs[game.cue.leg]}
      sheet={sheet}
      part={game.cue.searched()}
    />
  } else if game.studied is some(leg) {
    <Survey village={@village} leg={leg} sheet={sheet} part={1.0}/>
  }
  if game.phase != :planning {
    <g class="wet-prints {game.phase.name}">
      for i, walked in trodden(@trails, game.cue) key i { <path d={footprints(walked)}/> }
    </g>
  }

  // Once they have arrived, they're part of the painting.
  if game.phase != :arrived { <Traveler pose={@pose}/> }
  <Air sheet={sheet} above={@pose.at}/>
  if game.phase != :planning and game.cue.act is :shrug | :step_back {
    mark = @pose.at + @question_place
    <text class="puzzled" x={mark.x} y={mark.y + 14.0}>"?"</text>
  }
}

// The gestures that are still to be followed go along with the traveler.
view Air(sheet: Sheet, above: Vector) {
  live spent = if game.phase == :planning { 0 } else { game.cue.legs_done() }
  live cards: List<Card> = game.plan.cards[@spent..]

  <g class="air">
    for i, card in @cards key card {
      (at, scale) = flight(
        sheet,
        in_the_air(sheet, above, i, @cards.size),
        if i == 0 { game.cue.recognized() } else { 0.0 },
      )
      <AirStroke stroke={game.plan.puzzle.hand[card]} card={card} at={at} scale={scale}/>
    }
  </g>
}

// The stroke that's being followed flies over to its twin in the landmark, and covers it exactly.
fn flight(sheet: Sheet, from: Vector, part: F64) -> (Vector, F64) {
  leg = game.legs.get(game.cue.leg) else return (from, air_scale)
  found = leg.found else return (from, air_scale)
  twin = marks(found.thing).first_where(it => it.stroke == leg.stroke)
    else panic("the traveler picked something that doesn't match")
  to = sheet.place(found.at) + Vector(F64(twin.x), F64(twin.y))
  (from.toward(to, part), air_scale * (1.0 - part) + F64(twin.percent) / 100.0 * part)
}
