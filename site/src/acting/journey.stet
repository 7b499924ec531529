// What a walk is acted out with, by one traveler or two. The rules have already decided where it
// goes.
import math { pi }
import ../art/trail { Trail }
import ../art/vector { Vector }
import ../rules/sight { distance }
import ../rules/village { Leg }

// Only one who's alone steps up or back.
pub type Act = bow | look | walk | regard | step_up | shrug | step_back

// A moment of the performance, where `part` runs from 0 to 1 through the act.
pub data Cue { leg: Int = 0, act: Act = :bow, part: F64 = 0.0 }

pub data Beat { leg: Int, act: Act, seconds: F64 }

const walking_speed = 190.0

pub const opening_bow = Beat { leg: 0, act: :bow, seconds: 1.0 }

// The beats for one gesture, given the leg that each traveler walks for it.
pub fn following(leg: Int, turns: [Leg]) -> List<Beat> {
  look = Beat { leg, act: :look, seconds: 1.4 }
  if turns.all(it => it.found is none) { return [look, Beat { leg, act: :shrug, seconds: 1.2 }] }
  [
    look,
    Beat { leg, act: :walk, seconds: longest_leg(turns) / walking_speed },
    Beat { leg, act: :regard, seconds: 1.1 },
  ]
}

pub fn longest_leg(legs: [Leg]) -> F64 {
  var longest = 0.0
  for leg in legs { longest = max(longest, distance(leg.from, leg.end())) }
  longest
}

pub fn Cue.at_end(beats: [Beat]) -> Cue {
  last = beats.last() else panic("every walk has a bow")
  Cue { leg: last.leg, act: last.act, part: 1.0 }
}

// How many gestures have come to something.
pub fn Cue.legs_done(self) -> Int {
  if @act is :bow | :look | :walk { @leg } else { @leg + 1 }
}

// A look begins with a search, and ends as the traveler recognizes a shape. Each runs from 0 to 1.
pub fn Cue.searched(self) -> F64 { @through_look(0.0, 0.6) }
pub fn Cue.recognized(self) -> F64 { @through_look(0.55, 1.0) }

fn Cue.through_look(self, from: F64, to: F64) -> F64 {
  if @act != :look {
    return if @act == :walk { 1.0 } else { 0.0 }
  }

  linear = ((@part - from) / (to - from)).clamp(0.0, 1.0)
  linear * linear * (3.0 - 2.0 * linear)
}

pub fn share(count: Int, part: F64) -> Int { (F64(count) * part).round().to_int_clamped(0, count) }

// A stride swings from -1 to 1, and a bow from 0 to 1.
pub data Pose { at: Vector, faces_left: Bool = false, stride: F64 = 0.0, bow: F64 = 0.0 }

// How a traveler stands before they set off, and their trail for each leg.
pub data Staging { waiting: Pose, trails: List<Trail> }

// Someone who's walking has their eyes a little way down the trail.
pub fn just_ahead(trail: Trail, reached: Int) -> Vector { trail[min(reached + 10, trail.size - 1)] }

// The pose of someone who has reached one of a trail's points, and has their eyes on `ahead`.
pub fn pose_on(trail: Trail, reached: Int, ahead: Vector, cue: Cue) -> Pose {
  is_glancing_back = cue.act is :look | :shrug and 0.2 < cue.part < 0.55
  Pose {
    at: trail[reached],
    faces_left: (ahead.x < trail[reached].x) != is_glancing_back,
    stride: if cue.act is :walk | :step_up { (F64(reached) * 0.5).sin() } else { 0.0 },
    bow: if cue.act is :bow | :regard { min(1.3 * (cue.part * pi).sin(), 1.0) } else { 0.0 },
  }
}
