// Each traveler's sketch of the place that they want.
import ../game { Turn }
import ../rules/puzzle { Role, gestures_of }
import ../rules/sight { Point }
import ../rules/things { Thing }
import ../saves
import ./ink { Portrait }
import ./walker { Likeness }

pub view Sketch() {
  <section class="request" class.pair={game.id.party == :two}>
    if game.id.party == :one {
      <Scrap thing={game.goal_of(:traveler).thing} whose="A"/>
    } else {
      <div class="errands">
        for role in Role.all {
          <div class="errand">
            <Likeness role={role}/>
            <Scrap thing={game.goal_of(role).thing} whose="The {role.name}'s"/>
          </div>
        }
      </div>
    }
    <div role="status">
      <p class="headline">
        {if game.id.party == :one { headline() } else { headline_for_two() }}
      </p>
      <p class="detail">{detail()}</p>
    </div>
  </section>
}

view Scrap(thing: Thing, whose: Str) {
  <svg
    class="sketch"
    viewBox="-72 -72 144 132"
    role="img"
    aria-label="{whose} sketch of the {thing.label}"
  >
    <Portrait thing={thing}/>
  </svg>
}

fn headline() -> Text {
  goal = game.plan.puzzle.goal.thing.label
  match game.phase {
    :planning | :walking => "The traveler wants the {goal}."
    :arrived => "The {goal}, just like the sketch!"
    :lost => match game.routes[0].filter_map(leg => leg.found).last() {
      some(found) => "A fine {found.thing.label}, but not the {goal}."
      none => "They're no nearer to the {goal}."
    }
  }
}

fn headline_for_two() -> Text {
  (first, second) = (game.goal_of(:traveler).thing.label, game.goal_of(:friend).thing.label)
  match game.phase {
    :planning | :walking => "The traveler wants the {first}, and the friend the {second}."
    :arrived => "The {first} and the {second}, just like the sketches!"
    :lost => where_they_ended(game.last_turns())
  }
}

fn where_they_ended(turns: [Turn]) -> Text {
  places = turns.map(it => place_name(it.leg.end()))
  match turns.find_where(game.is_at_goal) {
    some(who) => "Only the {turns[who].role.name} is right, at the {places[who]}. "
      + "The {turns[1 - who].role.name} is at the {places[1 - who]}."
    none if places[0] == places[1] => "Neither is right. Both are at the {places[0]}."
    none =>
      "Neither is right. The traveler is at the {places[0]}, and the friend at the {places[1]}."
  }
}

fn place_name(place: Point) -> Text {
  game.plan.puzzle.village.landmarks.first_where(it => it.at == place)?.thing.label else "start"
}

// No news can crowd out the warning, though the neighbor's shares the line with it.
fn detail() -> Text {
  match neighbors_news() {
    some((news, _)) if saves.is_at_risk => "{news} Your work isn't saved."
    some((news, afterword)) => news + afterword
    none if saves.is_at_risk =>
      "This browser isn't saving your work, so it will be lost if you leave."
    none => guidance()
  }
}

// What the neighbor has just done, and an afterword for when there's room.
fn neighbors_news() -> (Text, Text)? {
  shows_hint = game.phase == :planning and game.plan.shows_hint()
  shows_way = shows_hint and game.plan.is_full()
  if game.plan.shows_crossing and game.phase != :arrived {
    (crossing(), if shows_way { " This is the whole way." } else { "" })
  } else if shows_way {
    ("A passing neighbor shows you the whole way.", "")
  } else if shows_hint {
    ("A passing neighbor shows you how to begin.", " The rest is up to you.")
  } else {
    none
  }
}

fn guidance() -> Text {
  match (game.phase, game.id.party) {
    (:planning | :walking, :one) =>
      "Each gesture sends them to the nearest thing in sight with that black stroke."
    (:planning | :walking, :two) => "Both follow every gesture. The friend begins at the {place_name(game.errand_of(:friend).start)}."
    (:lost, :one) =>
      "Change your directions to call them back. A wrong turn can be part of the way."
    (:lost, :two) => "Change your directions to call them back."
    (:arrived, _) => "They bow their thanks, and the footprints dry."
  }
}

fn crossing() -> Text {
  hand = game.plan.puzzle.hand
  gone = gestures_of(game.plan.crossed_out, hand)
  stroke = gone[gone.size - 1]
  which = match (hand.count(it => it == stroke), gone.count(it => it == stroke)) {
    (1, _) => "the"
    (_, 1) => "one"
    else => "the other"
  }

  "A passing neighbor crosses out {which} {stroke.label}."
}
