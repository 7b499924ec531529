// Everything that moves, drawn over the painting.
import ../actors { Actor, cast }
import ../art/paint { Pigment }
import ../art/question
import ../art/sheet { Sheet }
import ../art/trail { footprints }
import ../art/vector { Vector }
import ../game
import ../journey { Cue }
import ../playback
import ../rules/puzzle { Card }
import ../rules/things { marks }
import ../rules/village { Leg }
import ./survey { Labels, Survey }
import ./walker { AirStroke, Traveler, air_scale, in_the_air }

pub view Stage(sheet: Sheet) {
  live puzzle = game.plan.puzzle
  live village = @puzzle.village
  live actors = cast(@puzzle, game.routes, sheet)
  live poses =
    @actors.map(it => if game.phase == :planning { it.waiting } else { it.pose(playback.cue) })

  // The last shrug's mark stays up while the player thinks, so it's placed for where the walk ends.
  // Two travelers come to rest after every gesture, and their marks are placed afresh each time.
  live rest = if @actors.size == 1 {
    Cue.at_end(game.routes)
  } else {
    Cue { leg: playback.cue.leg, act: :regard }
  }

  live question_places = if game.has_story {
    question.place_each(@actors.map(it => it.pose(@rest).at), @village, sheet)
  } else {
    []
  }

  if playback.cue.act is :look | :walk {
    for actor in @actors {
      <Survey
        village={@village}
        leg={actor.legs[playback.cue.leg]}
        sheet={sheet}
        part={playback.cue.searched()}
        is_brief={@actors.size > 1}
      />
    }
  } else if game.studied is some(turn) {
    <Survey village={@village} leg={turn.leg} sheet={sheet} part={1.0}/>
  }
  for actor in @actors if game.phase != :planning {
    <g
      class="wet-prints {game.phase.name}"
      data-role={actor.role.name}
      fill={Pigment.of_prints(actor.role).color}
    >
      for i, walked in actor.trodden(playback.cue) key i {
        <path d={footprints(walked, actor.role)}/>
      }
    </g>
  }

  // Once they have arrived, they're part of the painting.
  for who, actor in @actors if game.phase != :arrived {
    <Traveler role={actor.role} pose={@poses[who]}/>
  }
  for who, actor in @actors {
    <Air actor={actor} sheet={sheet} above={@poses[who].at}/>
    if game.phase is :walking | :lost and actor.is_puzzled(playback.cue) {
      mark = @poses[who].at + @question_places[who]
      <text class="puzzled" data-role={actor.role.name} x={mark.x} y={mark.y + 14.0}>"?"</text>
    }
  }
  if playback.cue.act is :look | :walk {
    if @actors is [alone] {
      <Labels village={@village} leg={alone.legs[playback.cue.leg]} sheet={sheet}/>
    }
  } else if game.studied is some(turn) {
    <Labels village={@village} leg={turn.leg} sheet={sheet} standing={@poses.map(it => it.at)}/>
  }
}

// The gestures that are still to be followed go along with the traveler. A friend has just the
// next, and none before the walk, when it would hide the things that they're among.
view Air(actor: Actor, sheet: Sheet, above: Vector) {
  live spent = if game.phase == :planning { 0 } else { playback.cue.legs_done() }
  live left: List<Card> = game.plan.cards[@spent..]
  live cards: List<Card> = if actor.role == :traveler {
    @left
  } else {
    @left.first_items(if game.phase == :walking { 1 } else { 0 })
  }

  <g class="air">
    for i, card in @cards key card {
      (at, scale) = flight(
        actor.legs,
        sheet,
        in_the_air(sheet, above, i, @cards.size),
        if i == 0 { playback.cue.recognized() } else { 0.0 },
      )
      <AirStroke
        stroke={game.plan.puzzle.hand[card]}
        role={actor.role}
        card={card}
        at={at}
        scale={scale}
      />
    }
  </g>
}

// The stroke that's being followed flies over to its twin in the landmark, and covers it exactly.
fn flight(legs: [Leg], sheet: Sheet, from: Vector, part: F64) -> (Vector, F64) {
  leg = legs.get(playback.cue.leg) else return (from, air_scale)
  found = leg.found else return (from, air_scale)
  twin = marks(found.thing).first_where(it => it.stroke == leg.stroke)
    else panic("the traveler picked something that doesn't match")
  to = sheet.place(found.at) + Vector(F64(twin.x), F64(twin.y))
  (from.toward(to, part), air_scale * (1.0 - part) + F64(twin.percent) / 100.0 * part)
}
