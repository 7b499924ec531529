// An account of the latest walk, which stays up while the player thinks again.
import ../game
import ../rules/reasons
import ./ink { Glyph }

pub view Diary() {
  live puzzle = game.plan.puzzle

  if game.legs.is_empty() {
    <p class="advice">
      "Press a gesture to add it to your directions. Clumps of trees block the view, and a misunderstanding may be just what you need."
    </p>
  }
  <ol class="diary" aria-label="What happened" aria-live="polite" follow={game.legs_done.size}>
    for i, leg in game.legs_done key i {
      <li>
        <button
          class="plain entry"
          class.studied={game.studied == leg}
          on.click={game.study(leg)}
          on.pointerenter={game.study(leg)}
          on.pointerleave={game.study(none)}
          on.blur={game.study(none)}
        >
          <span class="gesture" role="img" aria-label={leg.stroke.label}>
            <Glyph stroke={leg.stroke}/>
          </span>
          <span class="what">{reasons.what_happened(leg)}</span>
          <span class="why">{reasons.why(@puzzle.village, leg, @puzzle.goal)}</span>
        </button>
      </li>
    }
  </ol>
}
