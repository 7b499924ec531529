// How two travelers act. They would be on top of each other if they stepped up to a thing, so they
// go from spot to spot, and stay beside things.
//
// alone.stet has the same functions for one, in the same order.
import ../art/seating { Seating }
import ../art/sheet { Sheet }
import ../art/trail { Trail, trail_between }
import ../rules/puzzle { Puzzle, Role }
import ../rules/village { Leg }
import ./journey {
  Beat, Cue, Pose, Staging, following, just_ahead, longest_leg, opening_bow, pose_on, share,
}

// They share their beats, so each gesture waits for both.
pub fn beats(routes: [List<Leg>]) -> List<Beat> {
  var script: List<Beat> = [opening_bow]
  for i in 0..routes[0].size { script.append(following(i, routes.map(legs => legs[i]))) }
  script
}

// They come to rest after every leg.
pub fn rest(leg: Int) -> Cue { Cue { leg, act: :regard } }

pub fn stage(puzzle: Puzzle, routes: [List<Leg>], sheet: Sheet) -> List<Staging> {
  village = puzzle.village
  spots = Seating(village, sheet)
  Role.all.map(role => {
    start = puzzle.errands()[Int(role)].start
    at = spots.feet(role, start)
    trails = routes[Int(role)].map(
      leg => trail_between(spots.feet(role, leg.from), spots.feet(role, leg.end()), village, sheet)
    )
    Staging { waiting: Pose { at, faces_left: sheet.place(start).x < at.x }, trails }
  })
}

// Which of the trail's points one of them has got to. This and `pose` take their own cue.
pub fn reached(trail: Trail, cue: Cue) -> Int {
  match cue.act {
    :walk => share(trail.size - 1, cue.part)
    :regard => trail.size - 1
    else => 0
  }
}

// Whenever they stand still, they face the thing that they're at.
pub fn pose(trail: Trail, leg: Leg, sheet: Sheet, cue: Cue) -> Pose {
  at = reached(trail, cue)
  if at == 0 {
    pose_on(trail, at, sheet.place(leg.from), cue)
  } else if at < trail.size - 1 {
    pose_on(trail, at, just_ahead(trail, at), cue)
  } else {
    Pose { ..pose_on(trail, at, sheet.place(leg.end()), cue), stride: 0.0 }
  }
}

// What a cue that they share means for one of them. One may shrug while the other walks, and
// whoever has less far to go waits there.
pub fn own_cue(role: Role, routes: [List<Leg>], cue: Cue) -> Cue {
  turns = routes.map(legs => legs[cue.leg])
  leg = turns[Int(role)]
  match cue.act {
    :walk if leg.found is none => Cue { ..cue, act: :shrug }
    :regard if leg.found is none => Cue { ..cue, act: :shrug, part: 1.0 }
    :walk => Cue { ..cue, part: min(cue.part * longest_leg(turns) / longest_leg([leg]), 1.0) }
    else => cue
  }
}
