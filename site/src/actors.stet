// Each traveler's part in a walk. One who's alone steps up to a thing to look out from it. Two
// would be on top of each other there, so they go from spot to spot, and stay beside things.
import ./art/seating { Seating }
import ./art/sheet { Sheet }
import ./art/trail { Trail, stance, trail_between, trail_of }
import ./journey { Cue, Pose, longest_leg, pose_at, pose_on, share, trodden }
import ./rules/puzzle { Puzzle, Role }
import ./rules/village { Leg }

pub type Actor {
  pub readonly key role: Role,
  pub readonly legs: List<Leg>,

  // How they stand before they set off.
  pub readonly waiting: Pose,
  trails: List<Trail>,
  sheet: Sheet,

  // The legs that the other walks meanwhile, if there is another.
  company: List<Leg>?,
}

// Before any walk, each of the routes is empty.
pub fn cast(puzzle: Puzzle, routes: [List<Leg>], sheet: Sheet) -> List<Actor> {
  village = puzzle.village
  if puzzle.friend is none {
    trails = routes[0].map(leg => trail_of(leg, village, sheet))
    waiting = Pose { at: stance(sheet, village.start) }
    return [Actor { role: :traveler, legs: routes[0], waiting, trails, sheet, company: none }]
  }

  spots = Seating(village, sheet)
  Role.all.map(role => {
    (legs, start) = (routes[Int(role)], puzzle.errands()[Int(role)].start)
    at = spots.feet(role, start)
    trails = legs.map(
      leg => trail_between(spots.feet(role, leg.from), spots.feet(role, leg.end()), village, sheet)
    )
    waiting = Pose { at, faces_left: sheet.place(start).x < at.x }
    Actor { role, legs, waiting, trails, sheet, company: routes[1 - Int(role)] }
  })
}

// One may shrug while the other walks, and whoever has less far to go waits there.
fn Actor.own_cue(self, cue: Cue) -> Cue {
  company = @company else return cue
  leg = @legs[cue.leg]
  match cue.act {
    :walk if leg.found is none => Cue { ..cue, act: :shrug }
    :regard if leg.found is none => Cue { ..cue, act: :shrug, part: 1.0 }
    :walk => Cue {
      ..cue,
      part: min(cue.part * longest_leg([leg, company[cue.leg]]) / longest_leg([leg]), 1.0),
    }
    else => cue
  }
}

pub fn Actor.is_puzzled(self, cue: Cue) -> Bool { @own_cue(cue).act is :shrug | :step_back }

// Each leg's trail, as far as it has been walked.
pub fn Actor.trodden(self, cue: Cue) -> List<Trail> {
  if @company is none { return trodden(@trails, cue) }
  own = @own_cue(cue)
  current = @trails[cue.leg]
  reached = match own.act {
    :walk => share(current.size - 1, own.part)
    :regard => current.size - 1
    else => 0
  }

  @trails[..cue.leg] + [current[..reached + 1]]
}

pub fn Actor.pose(self, cue: Cue) -> Pose {
  if @company is none { return pose_at(@trails, cue) }
  (leg, current) = (@legs[cue.leg], @trails[cue.leg])
  reached = @trodden(cue)[cue.leg].size - 1
  last = current.size - 1

  // Whenever they stand still, they face the thing that they're at.
  if reached == 0 {
    return pose_on(current, 0, @sheet.place(leg.from), @own_cue(cue))
  }

  if reached < last {
    return pose_on(current, reached, current[min(reached + 10, last)], cue)
  }

  Pose { ..pose_on(current, last, @sheet.place(leg.end()), cue), stride: 0.0 }
}
