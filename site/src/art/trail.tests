import ../acting/alone
import ../acting/journey { Cue, Pose }
import ../rules/model { viewpoints }
import ../rules/puzzle { Role }
import ../rules/seeding { last_village, puzzle_for }
import ../rules/things { Stroke, marks }
import ./question
import ./seating { Seating }
import ./strokes

const spines = Stroke.all.map(stroke => brush.lines_of(strokes.spine(stroke))[0])

// Whether a point is behind the traveler's hat, robe or pack, each taken as a box.
fn is_behind(pose: Pose, point: Vector) -> Bool {
  x = (point.x - pose.at.x) * (if pose.faces_left { -1.0 } else { 1.0 })
  y = point.y - pose.at.y
  (-24.0 < x < 26.0 and -73.0 < y < -54.0)
    or (-15.0 < x < 13.0 and -60.0 < y < -7.0)
    or (-25.0 < x < -5.0 and -49.0 < y < -27.0)
}

fn expect_open_ground(at: Vector, village: Village, sheet: Sheet) {
  expect 0.0 < at.x < sheet.size().x and 0.0 < at.y < sheet.size().y
  expect village.groves.all(it => (sheet.place(it.center) - at).length() > F64(it.radius))
}

fn expect_a_clear_path(trail: Trail, village: Village, sheet: Sheet) {
  for i in 1..trail.size {
    expect (trail[i] - trail[i - 1]).length() < 5.01
    expect_open_ground(trail[i], village, sheet)
  }
}

// The traveler stands still on open ground, and two thirds of every stroke still show, past
// them and any question mark.
fn expect_a_clear_view(pose: Pose, has_shrugged: Bool, village: Village, sheet: Sheet) {
  expect pose.stride == 0.0
  expect_open_ground(pose.at, village, sheet)
  expect 26.0 <= pose.at.x <= sheet.size().x - 26.0
  asking = if has_shrugged { some(pose.at + question.place(pose.at, village, sheet)) } else { none }
  if asking is some(at) { expect 10.0 < at.x < sheet.size().x - 10.0 and at.y > 14.0 }
  for landmark in village.landmarks {
    for mark in marks(landmark.thing) {
      middle = sheet.place(landmark.at) + Vector(F64(mark.x), F64(mark.y))
      spine = spines[Int(mark.stroke)]
      hidden = spine.count(it => {
        point = middle + it * (F64(mark.percent) / 100.0)
        is_behind(pose, point)
          or (asking is some(at)
            and (point.x - at.x).abs() < 10.0
            and (point.y - at.y).abs() < 14.0)
      })

      expect hidden * 3 <= spine.size
    }
  }
}

// A walk ends with the last gesture that found something, or else at the start, and then any
// number of shrugs. However many, the traveler is near that place, and faces what's there.
fn expect_polite_endings(leg: Leg, trail: Trail, village: Village, sheet: Sheet) {
  var legs: List<Leg> = [leg], trails: List<Trail> = [trail]
  unseen = Stroke.all.first_where(stroke => village.pick(leg.end(), stroke) is none)
  for shrugs in 0..=2 {
    pose = alone.pose(trails, Cue.at_end(alone.beats(legs)))
    expect_a_clear_view(pose, shrugs > 0, village, sheet)
    expect (sheet.place(leg.end()) + Vector(0, 48) - pose.at).length() < 90.0
    expect pose.faces_left == (sheet.place(leg.end()).x < pose.at.x)

    shrug = Leg { from: leg.end(), stroke: unseen else return, found: none }
    legs.push(shrug)
    trails.push(trail_of(shrug, village, sheet))
  }
}

test "every trail in every village is a clear path, and every walk ends with a polite stop" {
  set_time_limit(600s)
  village = puzzle_for(each(1..=last_village)).village
  for from in viewpoints(village) {
    for stroke in Stroke.all {
      leg = Leg { from, stroke, found: village.pick(from, stroke) }
      for sheet in Sheet.all {
        trail = trail_of(leg, village, sheet)
        expect trail.first() == stance(sheet, from) and trail.last() == stance(sheet, leg.end())
        expect_a_clear_path(trail, village, sheet)
        if leg.found is not none or from == village.start {
          expect_polite_endings(leg, trail, village, sheet)
        }
      }
    }
  }
}

test "each of two travelers has a clear path from spot to spot, for every choice in every village" {
  set_time_limit(900s)
  village = puzzle_for(each(1..=last_village)).village
  for sheet in Sheet.all {
    spots = Seating(village, sheet)
    for from in viewpoints(village) {
      for found in Set.of(Stroke.all.filter_map(stroke => village.pick(from, stroke))) {
        for role in Role.all {
          if role == :friend and from == village.start { continue }
          (here, there) = (spots.feet(role, from), spots.feet(role, found.at))
          trail = trail_between(here, there, village, sheet)
          expect trail.first() == here and trail.last() == there
          expect_a_clear_path(trail, village, sheet)
        }
      }
    }
  }
}

test "a trail goes round a grove whose middle its best curve crosses" {
  village = puzzle_for(202).village
  for at in trail_of(village.walk([:ripple, :line, :arch])[2], village, :wide) {
    expect village.groves.all(it => (Sheet.wide.place(it.center) - at).length() > F64(it.radius))
  }
}

test "footprints fall on each side in turn" {
  prints = footprints(List.filled_by(6, i => Vector(5.0 * F64(i), 0)), :traveler)
  expect prints
    == "M 0.0 -3.8 C 13.0 4.7 13.0 -12.3 0.0 -3.8 Z M 15.0 3.8 C 28.0 12.3 28.0 -4.7 15.0 3.8 Z"
}

test "the friend's prints are pairs of bars" {
  expect footprints([Vector(0, 0), Vector(5, 0)], :friend)
    == "M -0.1 -10.3 -0.1 2.7 3.3 2.7 3.3 -10.3 Z M 6.7 -10.3 6.7 2.7 10.1 2.7 10.1 -10.3 Z"
}
