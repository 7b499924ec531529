// An account of the latest walk, which stays up while the player thinks again.
import ../game
import ../rules/reasons
import ./ink { Glyph }
import ./walker { Likeness }

pub view Diary() {
  live puzzle = game.plan.puzzle
  live is_pair = game.id.party == :two

  if not game.has_story {
    <p class="advice">
      "Press a gesture to add it to your directions. Clumps of trees block the view, and a misunderstanding may be just what you need."
    </p>
  }
  <ol
    id="story"
    class="diary"
    aria-label="What happened"
    aria-live="polite"
    follow={game.turns_done.size}
  >
    for i, turn in game.turns_done key i {
      leg = turn.leg
      <li>
        <button
          class="plain entry"
          class.pair={@is_pair}
          class.studied={game.studied == turn}
          on.click={game.study(turn)}
          on.pointerenter={game.study(turn)}
          on.pointerleave={game.study(none)}
          on.blur={game.study(none)}
        >
          <span class="gesture" role="img" aria-label={leg.stroke.label}>
            <Glyph stroke={leg.stroke}/>
          </span>
          if @is_pair { <Likeness role={turn.role}/> }
          <span class="what">
            if @is_pair { <b>"{turn.role.label}: "</b> }
            {reasons.what_happened(leg)}
          </span>
          <span class="why">{reasons.why(@puzzle.village, leg, game.goal_of(turn.role))}</span>
        </button>
      </li>
    }
  </ol>
}
