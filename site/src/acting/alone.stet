// How one traveler acts. They stop short of a thing to regard it, and step up to it to look for the
// next. If nothing more is found, they step back again, so that they don't stay in front of it.
//
// together.stet has the same functions for two, in the same order.
import ../art/sheet { Sheet }
import ../art/trail { Trail, polite_stop, stance, trail_of }
import ../rules/village { Leg, Village }
import ./journey { Beat, Cue, Pose, Staging, following, just_ahead, opening_bow, pose_on, share }

const step_seconds = 0.45

pub fn beats(legs: [Leg]) -> List<Beat> {
  var script: List<Beat> = [opening_bow]
  for i, leg in legs {
    script.append(following(i, [leg]))
    if leg.found is not none and i + 1 < legs.size {
      script.push(Beat { leg: i, act: :step_up, seconds: step_seconds })
    }
  }

  if legs.last() is some(last) and last.found is none and legs.any(it => it.found is not none) {
    script.push(Beat { leg: legs.size - 1, act: :step_back, seconds: step_seconds })
  }

  script
}

// They only come to rest where the walk ends.
pub fn rest(legs: [Leg]) -> Cue { Cue.at_end(beats(legs)) }

pub fn stage(legs: [Leg], village: Village, sheet: Sheet) -> Staging {
  Staging {
    waiting: Pose { at: stance(sheet, village.start) },
    trails: legs.map(leg => trail_of(leg, village, sheet)),
  }
}

// Which of the trail's points they have got to.
pub fn reached(trail: Trail, cue: Cue) -> Int {
  pause = polite_stop(trail)
  match cue.act {
    :walk => share(pause, cue.part)
    :regard => pause
    :step_up => pause + share(trail.size - 1 - pause, cue.part)
    :bow | :look | :shrug | :step_back => 0
  }
}

pub fn pose(trails: [Trail], cue: Cue) -> Pose {
  if cue.act == :step_back { return pose(trails, step_up_backward(trails, cue.part)) }
  trail = trails[cue.leg]
  at = reached(trail, cue)
  ahead = if cue.act == :regard { trail[trail.size - 1] } else { just_ahead(trail, at) }
  pose_on(trail, at, ahead, cue)
}

// A step back is the step up to the last find, played backward.
fn step_up_backward(trails: [Trail], part: F64) -> Cue {
  leg = trails.find_last_where(it => it.size > 1) else panic("there's nothing to step back from")
  if part < 1.0 {
    Cue { leg, act: :step_up, part: 1.0 - part }
  } else {
    Cue { leg, act: :regard, part: 1.0 }
  }
}
