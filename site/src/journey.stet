// How a walk is acted out. The rules have already decided where it goes.
import math { pi }
import ./art/trail { Trail, polite_stop }
import ./art/vector { Vector }
import ./rules/sight { distance }
import ./rules/village { Leg }

// The traveler stops short of a landmark to regard it, and steps up to it to look for the next.
// If nothing more is found, they step back again, so that they don't stay in front of it.
pub type Act = bow | look | walk | regard | step_up | shrug | step_back

// A moment of the performance, where `part` runs from 0 to 1 through the act.
pub data Cue { leg: Int = 0, act: Act = :bow, part: F64 = 0.0 }

pub data Beat { leg: Int, act: Act, seconds: F64 }

const walking_speed = 190.0
const step_seconds = 0.45

// There's a route for each traveler. Two share their beats, so each gesture waits for both.
pub fn beats(routes: [List<Leg>]) -> List<Beat> {
  (legs, is_alone) = (routes[0], routes.size == 1)
  var script: List<Beat> = [Beat { leg: 0, act: :bow, seconds: 1.0 }]
  for leg in 0..legs.size {
    turns = routes.map(it => it[leg])
    script.push(Beat { leg, act: :look, seconds: 1.4 })
    if turns.all(it => it.found is none) {
      script.push(Beat { leg, act: :shrug, seconds: 1.2 })
      continue
    }

    script.push(Beat { leg, act: :walk, seconds: longest_leg(turns) / walking_speed })
    script.push(Beat { leg, act: :regard, seconds: 1.1 })
    if is_alone and leg + 1 < legs.size {
      script.push(Beat { leg, act: :step_up, seconds: step_seconds })
    }
  }

  if is_alone
      and legs.last() is some(last)
      and last.found is none
      and legs.any(it => it.found is not none) {
    script.push(Beat { leg: legs.size - 1, act: :step_back, seconds: step_seconds })
  }

  script
}

pub fn longest_leg(legs: [Leg]) -> F64 {
  var longest = 0.0
  for leg in legs { longest = max(longest, distance(leg.from, leg.end())) }
  longest
}

pub fn Cue.at_end(routes: [List<Leg>]) -> Cue {
  last = beats(routes).last() else panic("every walk has a bow")
  Cue { leg: last.leg, act: last.act, part: 1.0 }
}

// How many gestures have come to something.
pub fn Cue.legs_done(self) -> Int {
  if @act is :bow | :look | :walk { @leg } else { @leg + 1 }
}

// A look begins with a search, and ends as the traveler recognizes a shape. Each runs from 0 to 1.
pub fn Cue.searched(self) -> F64 { @through_look(0.0, 0.6) }
pub fn Cue.recognized(self) -> F64 { @through_look(0.55, 1.0) }

fn Cue.through_look(self, from: F64, to: F64) -> F64 {
  if @act != :look {
    return if @act == :walk { 1.0 } else { 0.0 }
  }

  linear = ((@part - from) / (to - from)).clamp(0.0, 1.0)
  linear * linear * (3.0 - 2.0 * linear)
}

// Each leg's trail, as far as it has been walked.
pub fn trodden(trails: [Trail], cue: Cue) -> List<Trail> {
  current = trails[cue.leg]
  last = current.size - 1
  pause = polite_stop(current)
  reached = match cue.act {
    :bow | :look | :shrug | :step_back => 0
    :walk => share(pause, cue.part)
    :regard => pause
    :step_up => pause + share(last - pause, cue.part)
  }

  trails[..cue.leg] + [current[..reached + 1]]
}

pub fn share(count: Int, part: F64) -> Int { (F64(count) * part).round().to_int_clamped(0, count) }

// A stride swings from -1 to 1, and a bow from 0 to 1.
pub data Pose { at: Vector, faces_left: Bool = false, stride: F64 = 0.0, bow: F64 = 0.0 }

pub fn pose_at(trails: [Trail], cue: Cue) -> Pose {
  if cue.act == :step_back {
    // This is the step up to the last find, played backward.
    leg = trails.find_last_where(it => it.size > 1) else panic("there's nothing to step back from")
    return pose_at(
      trails,
      if cue.part < 1.0 {
        Cue { leg, act: :step_up, part: 1.0 - cue.part }
      } else {
        Cue { leg, act: :regard, part: 1.0 }
      },
    )
  }

  current = trails[cue.leg]
  reached = trodden(trails, cue)[cue.leg].size - 1
  last = current.size - 1
  ahead = current[if cue.act == :regard { last } else { min(reached + 10, last) }]
  pose_on(current, reached, ahead, cue)
}

// The pose of someone who has reached one of a trail's points, and has their eyes on `ahead`.
pub fn pose_on(trail: Trail, reached: Int, ahead: Vector, cue: Cue) -> Pose {
  is_glancing_back = cue.act is :look | :shrug and 0.2 < cue.part < 0.55
  Pose {
    at: trail[reached],
    faces_left: (ahead.x < trail[reached].x) != is_glancing_back,
    stride: if cue.act is :walk | :step_up { (F64(reached) * 0.5).sin() } else { 0.0 },
    bow: if cue.act is :bow | :regard { min(1.3 * (cue.part * pi).sin(), 1.0) } else { 0.0 },
  }
}
