// Each traveler's part in a walk. This is the one file that chooses between how one acts, which is
// in alone.stet, and how two do, which is in together.stet.
import ../art/sheet { Sheet }
import ../art/trail { Trail }
import ../rules/puzzle { Party, Puzzle, Role }
import ../rules/village { Leg }
import ./alone
import ./journey { Beat, Cue, Pose, Staging }
import ./together

// There's a route for each traveler. Before any walk, each is empty.
pub fn beats(puzzle: Puzzle, routes: [List<Leg>]) -> List<Beat> {
  match puzzle.party() {
    :one => alone.beats(routes[0])
    :two => together.beats(routes)
  }
}

pub fn last_cue(puzzle: Puzzle, routes: [List<Leg>]) -> Cue { Cue.at_end(beats(puzzle, routes)) }

// When they next come to rest, from the start of this leg.
pub fn next_rest(puzzle: Puzzle, routes: [List<Leg>], leg: Int) -> Cue {
  match puzzle.party() {
    :one => alone.rest(routes[0])
    :two => together.rest(leg)
  }
}

pub type Actor {
  pub readonly key role: Role,
  party: Party,
  routes: List<List<Leg>>,
  staging: Staging,
  sheet: Sheet,
}

pub fn cast(puzzle: Puzzle, routes: [List<Leg>], sheet: Sheet) -> List<Actor> {
  party = puzzle.party()
  stagings: List<Staging> = match party {
    :one => [alone.stage(routes[0], puzzle.village, sheet)]
    :two => together.stage(puzzle, routes, sheet)
  }

  List.filled_by(stagings.size, who => Actor {
    role: Role.all[who],
    party,
    routes,
    staging: stagings[who],
    sheet,
  })
}

pub fn Actor.legs(self) -> [Leg] { @routes[Int(@role)] }

// How they stand before they set off.
pub fn Actor.waiting(self) -> Pose { @staging.waiting }

// Each leg's trail, as far as it has been walked.
pub fn Actor.trodden(self, cue: Cue) -> List<Trail> {
  trail = @staging.trails[cue.leg]
  reached = match @party {
    :one => alone.reached(trail, cue)
    :two => together.reached(trail, @own_cue(cue))
  }

  @staging.trails[..cue.leg] + [trail[..reached + 1]]
}

pub fn Actor.pose(self, cue: Cue) -> Pose {
  match @party {
    :one => alone.pose(@staging.trails, cue)
    :two => together.pose(@staging.trails[cue.leg], @legs()[cue.leg], @sheet, @own_cue(cue))
  }
}

pub fn Actor.is_puzzled(self, cue: Cue) -> Bool { @own_cue(cue).act is :shrug | :step_back }

fn Actor.own_cue(self, cue: Cue) -> Cue {
  match @party {
    :one => cue
    :two => together.own_cue(@role, @routes, cue)
  }
}
