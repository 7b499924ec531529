// Everything that moves, drawn over the painting.
import ../art/sheet { Sheet }
import ../art/trail { footprints, stance, trail_of }
import ../art/vector { Vector }
import ../game
import ../journey { Pose, pose_at, trodden }
import ./walker { AirStroke, Traveler, in_the_air }

pub view Stage(sheet: Sheet) {
  live village = game.plan.puzzle.village
  live trails = game.legs.map(leg => trail_of(leg, @village, sheet))
  live pose = if game.phase == :planning {
    Pose { at: stance(sheet, @village.start) }
  } else {
    pose_at(@trails, game.cue)
  }

  if game.phase != :planning {
    <g class="wet-prints" class.drying={game.phase != :walking}>
      for i, walked in trodden(@trails, game.cue) key i { <path d={footprints(walked)}/> }
    </g>
  }
  <Traveler pose={@pose}/>
  <Air sheet={sheet} above={@pose.at}/>
  if game.phase != :planning and game.cue.act == :shrug {
    <text class="puzzled" x={@pose.at.x + 30.0} y={@pose.at.y - 58.0}>"?"</text>
  }
}

// The gestures that are still to be followed go along with the traveler.
view Air(sheet: Sheet, above: Vector) {
  live spent = if game.phase == :planning { 0 } else { game.cue.legs_done() }
  live cards = game.plan.cards[@spent..].map(card => card)

  <g class="air">
    for i, card in @cards key card {
      <AirStroke
        stroke={game.plan.puzzle.hand[card]}
        card={card}
        at={in_the_air(sheet, above, i, @cards.size)}
      />
    }
  </g>
}
