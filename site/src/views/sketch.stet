// The traveler's sketch of the place that they want.
import ../game
import ./ink { Portrait }

pub view Sketch() {
  live goal = game.plan.puzzle.goal.thing

  <section class="request">
    <svg
      class="sketch"
      viewBox="-72 -72 144 132"
      role="img"
      aria-label="A sketch of the {@goal.label}"
    >
      <Portrait thing={@goal}/>
    </svg>
    <div role="status">
      <p class="headline">"The traveler wants the {@goal.label}."</p>
      <p class="detail">
        "Each gesture sends them to the nearest thing in sight with that black stroke."
      </p>
    </div>
  </section>
}
