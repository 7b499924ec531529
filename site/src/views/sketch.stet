// The traveler's sketch of the place that they want.
import ../game
import ../shelf
import ./ink { Portrait }

pub view Sketch() {
  live goal = game.plan.puzzle.goal.thing

  <section class="request">
    <svg
      class="sketch"
      viewBox="-72 -72 144 132"
      role="img"
      aria-label="A sketch of the {@goal.label}"
    >
      <Portrait thing={@goal}/>
    </svg>
    <div role="status">
      <p class="headline">{headline()}</p>
      <p class="detail">{detail()}</p>
    </div>
  </section>
}

fn headline() -> Text {
  goal = game.plan.puzzle.goal.thing.label
  match game.phase {
    :planning | :walking => "The traveler wants the {goal}."
    :arrived => "The {goal}, just like the sketch!"
    :lost => match game.routes[0].filter_map(leg => leg.found).last() {
      some(found) => "A fine {found.thing.label}, but not the {goal}."
      none => "They're no nearer to the {goal}."
    }
  }
}

fn detail() -> Str {
  match game.phase {
    :planning if game.plan.shows_hint() and game.plan.is_full() =>
      "A passing neighbor shows you the whole way."
    :planning if game.plan.shows_hint() =>
      "A passing neighbor shows you how to begin. The rest is up to you."
    :planning if shelf.has_failed =>
      "This browser isn't saving your work, so it will be lost if you leave."
    :planning | :walking =>
      "Each gesture sends them to the nearest thing in sight with that black stroke."
    :lost => "Change your directions to call them back. A wrong turn can be part of the way."
    :arrived => "They bow their thanks, and the footprints dry."
  }
}
