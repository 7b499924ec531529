// Why the traveler went where they did.
import ./sight { distance, squared_distance }
import ./village { Landmark, Leg, Village }

const pace_length = 15.0

pub type Verdict = picked | further | hidden
pub data Candidate { landmark: Landmark, verdict: Verdict, paces: Int }

// Everything that a gesture could have meant, with the nearest first.
pub fn candidates(village: Village, leg: Leg) -> List<Candidate> {
  // The account has every match, and nothing else.
  claim every landmark in village.landmarks {
    if landmark.thing.has_shape(leg.stroke) and landmark.at != leg.from {
      result.any(it => it.landmark == landmark)
    }
  }

  claim every it in result {
    village.landmarks.has(it.landmark)
      and it.landmark.thing.has_shape(leg.stroke)
      and it.landmark.at != leg.from
  }

  // Just the pick is called picked, and just what's out of sight is called hidden.
  claim every it in result {
    (it.verdict == :picked) == (leg.found == it.landmark)
      and (it.verdict == :hidden) == (not village.can_see(leg.from, it.landmark.at))
  }

  claim every i in 1..result.size {
    squared_distance(leg.from, result[i - 1].landmark.at)
      <= squared_distance(leg.from, result[i].landmark.at)
  }

  village.landmarks
    .filter(it => it.thing.has_shape(leg.stroke) and it.at != leg.from)
    .sorted_by(it => squared_distance(leg.from, it.at))
    .map(landmark => Candidate {
      landmark,
      verdict: judge(village, leg, landmark),
      paces: (distance(leg.from, landmark.at) / pace_length).round().to_int_clamped(),
    })
}

fn judge(village: Village, leg: Leg, landmark: Landmark) -> Verdict {
  require leg.found == village.pick(leg.from, leg.stroke)
  require village.landmarks.has(landmark)
    and landmark.thing.has_shape(leg.stroke)
    and landmark.at != leg.from

  // The reason that's given for passing something over is a true one.
  claim if result == :hidden {
    village.groves.any(grove => grove.hides(leg.from, landmark.at))
  }

  claim if result == :further {
    leg.found is some(found)
      and squared_distance(leg.from, found.at) <= squared_distance(leg.from, landmark.at)
  }

  if leg.found == landmark { return :picked }
  if village.can_see(leg.from, landmark.at) { :further } else { :hidden }
}

pub fn what_happened(leg: Leg) -> Text {
  "They {leg.found?.thing.greeting else "look all round, and shrug"}."
}

// This names the goal if the gesture could have meant it, and otherwise just the closest calls.
pub fn why(village: Village, leg: Leg, goal: Landmark) -> Text {
  all = candidates(village, leg)
  picked = all.first_where(it => it.verdict == :picked)
  further = all.filter(it => it.verdict == :further)
  rival = further.first_where(it => it.landmark == goal) else further.first()
  is_at_one = village.landmarks.any(it => it.at == leg.from and it.thing.has_shape(leg.stroke))
  shape = "{if is_at_one { "other " } else { "" }}{leg.stroke.label}"
  choice = match (picked, rival) {
    (some(near), some(far)) =>
      "The {name(near)} was {near.paces} paces away, and the {name(far)} {far.paces}."
    (some(_), none) => "It was the only {shape} in sight."
    (none, _) => "There was no {shape} in sight."
  }

  reach = picked?.paces else Int.max_value()
  missed = all.filter(it => it.verdict == :hidden and (it.paces <= reach or it.landmark == goal))
  if missed.is_empty() {
    choice
  } else {
    "{choice} Trees hid the {missed.map(name).join(" and the ")}."
  }
}

fn name(candidate: Candidate) -> Text { candidate.landmark.thing.label }
