// Everything that moves, drawn over the painting.
import ../acting/actors { Actor, cast, next_rest }
import ../art/paint { Pigment }
import ../art/question
import ../art/sheet { Sheet }
import ../art/trail { footprints }
import ../art/vector { Vector }
import ../game
import ../playback
import ../rules/puzzle { Card, Role }
import ../rules/things { marks }
import ../rules/village { Leg }
import ./survey { Labels, Survey }
import ./walker { AirStroke, Traveler, air_scale, in_the_air }

// A choice that's drawn on the village. `chooser` is who's making it now, if anyone is. Its labels
// keep off those whose feet are in `standing`.
data Diagram {
  key chooser: Role?,
  leg: Leg,
  part: F64 = 1.0,
  is_brief: Bool = false,
  standing: List<Vector> = [],
}

pub view Stage(sheet: Sheet) {
  live puzzle = game.plan.puzzle
  live village = @puzzle.village
  live gesture = playback.cue.leg
  live actors = cast(@puzzle, game.routes, sheet)
  live poses =
    @actors.map(it => if game.phase == :planning { it.waiting() } else { it.pose(playback.cue) })

  // A shrug's mark stays up while the player thinks, so it's placed for where they come to rest.
  live rest = next_rest(@puzzle, game.routes, @gesture)

  live question_places = if game.has_story {
    question.place_each(@actors.map(it => it.pose(@rest).at), @village, sheet)
  } else {
    []
  }

  // The choices that are being made come before one that the player is looking into. Two whole
  // diagrams at once would be a tangle, so theirs are brief.
  live diagrams: List<Diagram> = if playback.cue.act is :look | :walk {
    @actors.map(it => Diagram {
      chooser: it.role,
      leg: it.legs()[@gesture],
      part: playback.cue.searched(),
      is_brief: @puzzle.party() == :two,
    })
  } else if game.studied is some(turn) {
    [Diagram { chooser: none, leg: turn.leg, standing: @poses.map(it => it.at) }]
  } else {
    []
  }

  for it in @diagrams {
    <Survey village={@village} leg={it.leg} sheet={sheet} part={it.part} is_brief={it.is_brief}/>
  }
  for actor in @actors if game.phase != :planning {
    <g
      class="wet-prints {game.phase.name}"
      data-role={actor.role.name}
      fill={Pigment.of_prints(actor.role).color}
    >
      for i, walked in actor.trodden(playback.cue) key i {
        <path d={footprints(walked, actor.role)}/>
      }
    </g>
  }

  // Once they have arrived, they're part of the painting.
  for who, actor in @actors if game.phase != :arrived {
    <Traveler role={actor.role} pose={@poses[who]}/>
  }
  for who, actor in @actors {
    <Air actor={actor} sheet={sheet} above={@poses[who].at}/>
    if game.phase is :walking | :lost and actor.is_puzzled(playback.cue) {
      mark = @poses[who].at + @question_places[who]
      <text class="puzzled" data-role={actor.role.name} x={mark.x} y={mark.y + 14.0}>"?"</text>
    }
  }
  for it in @diagrams if not it.is_brief {
    <Labels village={@village} leg={it.leg} sheet={sheet} standing={it.standing}/>
  }
}

// The gestures that are still to be followed go along with the traveler. A friend has just the
// next, and none before the walk, when it would hide the things that they're among.
view Air(actor: Actor, sheet: Sheet, above: Vector) {
  live spent = if game.phase == :planning { 0 } else { playback.cue.legs_done() }
  live left: List<Card> = game.plan.cards[@spent..]
  live cards: List<Card> = if actor.role == :traveler {
    @left
  } else {
    @left.first_items(if game.phase == :walking { 1 } else { 0 })
  }

  <g class="air">
    for i, card in @cards key card {
      (at, scale) = flight(
        actor.legs(),
        sheet,
        in_the_air(sheet, above, i, @cards.size),
        if i == 0 { playback.cue.recognized() } else { 0.0 },
      )
      <AirStroke
        stroke={game.plan.puzzle.hand[card]}
        role={actor.role}
        card={card}
        at={at}
        scale={scale}
      />
    }
  </g>
}

// The stroke that's being followed flies over to its twin in the landmark, and covers it exactly.
fn flight(legs: [Leg], sheet: Sheet, from: Vector, part: F64) -> (Vector, F64) {
  leg = legs.get(playback.cue.leg) else return (from, air_scale)
  found = leg.found else return (from, air_scale)
  twin = marks(found.thing).first_where(it => it.stroke == leg.stroke)
    else panic("the traveler picked something that doesn't match")
  to = sheet.place(found.at) + Vector(F64(twin.x), F64(twin.y))
  (from.toward(to, part), air_scale * (1.0 - part) + F64(twin.percent) / 100.0 * part)
}
