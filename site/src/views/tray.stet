// The gestures that there are to spend, and the row that they go in.
import icons { Icon }
import extra/sortable { Move, Sortable }
import ../art/paint { daubs }
import ../download { save_painting }
import ../game
import ../playback
import ../rules/puzzle { Card }
import ../rules/seeding { last_village }
import ./ink { Glyph, Layers }

pub view Tray() {
  <section class="tray">
    <Hand/>
    <Row/>
    <div class="actions">
      // One button serves every phase, so the keyboard's focus stays on it.
      <button
        class="primary"
        aria-disabled={game.plan.cards.is_empty() or game.is_settling}
        on.click={game.go_on()}
      >
        {next_step()}
      </button>
      if game.can_hint {
        <button disabled={game.is_settling} on.click={game.hint()}>"Hint"</button>
      }
      if game.can_cross_out or (game.can_hint and cross_out.running) {
        <button
          class.gone={not game.can_cross_out}
          disabled={game.is_settling}
          on.click={cross_out()}
        >
          "One fewer"
        </button>
      }
      if game.phase == :arrived {
        <button
          aria-label="Save the painting"
          data-tip="Save the painting"
          disabled={game.is_settling}
          on.click={save_painting()}
        >
          <Icon name={icons.download}/>
        </button>
        <button
          aria-label="Paint it again"
          data-tip="Paint it again"
          disabled={game.is_settling}
          on.click={game.take_fresh_sheet()}
        >
          <Icon name={icons.rotate_ccw}/>
        </button>
      }
    </div>
    <button
      class="plain to-story"
      class.untold={game.turns_done.is_empty()}
      on.click={Window.scroll_to("story")}
    >
      "The story of the walk is below"<Icon name={icons.chevrons_down}/>
    </button>
  </section>
}

// After the last press the button's place stays empty for a moment, or Hint would slide under a
// press too many.
action cross_out() {
  restart if running

  game.cross_out()
  await sleep(750ms)
}

fn next_step() -> Str {
  match game.phase {
    :planning => "Send them off"
    :walking => if playback.cue.act == :bow { "They bow…" } else { "Hurry them along" }
    :lost => "Start over"
    :arrived => if game.id.village == last_village {
      "Back to the first village"
    } else {
      "On to the next village"
    }
  }
}

view Hand() {
  <div class="hand" role="group" aria-labelledby="hand-title">
    <h2 id="hand-title">"Your gestures"</h2>
    <div class="tiles">
      for card, stroke in game.plan.puzzle.hand key card {
        is_crossed_out = game.plan.crossed_out.has(card)

        // A spent card isn't disabled outright, since that would drop the keyboard's focus.
        <button
          class="plain tile"
          class.spent={game.plan.cards.has(card)}
          class.crossed-out={is_crossed_out}
          data-mimes={stroke.name}
          aria-label={
            if is_crossed_out {
              "The {stroke.label}, crossed out"
            } else {
              "Mime the {stroke.label}"
            }
          }
          aria-disabled={is_crossed_out or game.plan.cards.has(card) or not game.can_arrange}
          on.click={game.add(card)}
        >
          <Glyph stroke={stroke}/>
          if is_crossed_out { <Cross/> }
        </button>
      }
    </div>
  </div>
}

view Cross() {
  <svg class="cross" viewBox="-50 -50 100 100" aria-hidden="true">
    <Layers layers={[daubs(:vermilion, "M -36 -36 Q 2 -4 37 36 M 36 -37 Q -3 -3 -36 36", 9)]}/>
  </svg>
}

fn reorder(move: Move<Card>) {
  var cards = copy game.plan.cards
  move.apply(edit cards, card => card)
  game.arrange(cards)
}

view Row() {
  live hand = game.plan.puzzle.hand
  live room = game.plan.puzzle.room

  <div class="directions">
    <h2>"Your directions " <small>"{game.plan.cards.size} of {@room}"</small></h2>
    <div class="slots" class.locked={not game.can_arrange}>
      <div class="tiles" aria-hidden="true">
        for slot in 1..=@room {
          <span class="slot" class.filled={slot <= game.plan.cards.size}>"{slot}"</span>
        }
      </div>
      // The key cancels a move that's unfinished when the traveler sets off.
      <Sortable
        key={game.can_arrange}
        items={game.plan.cards}
        id={card => card}
        name={card => @hand[card].label}
        label="Your directions"
        flow={:across}
        on.move={reorder(value)}
      >
        view row(card) {
          <button
            class="plain tile"
            data-mimes={@hand[card].name}
            aria-label="Take back the {@hand[card].label}"
            aria-disabled={not game.can_arrange}
            on.click={game.take_back(card)}
          >
            <Glyph stroke={@hand[card]}/>
          </button>
        }
      </Sortable>
    </div>
  </div>
}
