import ./sight { Grove, Point }
import ./things { Stroke }

const bridge = Landmark { thing: :bridge, at: Point { x: 900, y: 300 } }
const cat = Landmark { thing: :cat, at: Point { x: 300, y: 150 } }
const tortoise = Landmark { thing: :tortoise, at: Point { x: 480, y: 540 } }
const pine = Landmark { thing: :pine, at: Point { x: 0, y: 300 } }
const open = Village { start: Point { x: 300, y: 300 }, landmarks: [bridge, tortoise, cat, pine] }

fn with_grove(x: Int, y: Int) -> Village {
  Village { ..open, groves: [Grove { center: Point { x, y }, radius: 30 }] }
}

fn last_reason(village: Village, gestures: [Stroke], goal: Landmark) -> Text {
  why(village, village.walk(gestures)[gestures.size - 1], goal)
}

test "the pick is compared with the goal if that matches, and otherwise with the runner-up" {
  expect last_reason(open, [:arch], bridge) == "The cat was 10 paces away, and the bridge 40."
  expect last_reason(open, [:arch], pine) == "The cat was 10 paces away, and the tortoise 20."
}

test "a hidden match is mentioned if it was nearer, or was the goal" {
  expect last_reason(with_grove(300, 220), [:arch], pine)
    == "The tortoise was 20 paces away, and the bridge 40. Trees hid the cat."
  expect last_reason(with_grove(700, 300), [:arch], bridge)
    == "The cat was 10 paces away, and the tortoise 20. Trees hid the bridge."
  expect last_reason(with_grove(700, 300), [:arch], pine)
    == "The cat was 10 paces away, and the tortoise 20."
}

test "a gesture with one match, or none, says so" {
  expect last_reason(open, [:line], bridge) == "It was the only tall line in sight."
  expect last_reason(open, [:line, :line], bridge) == "There was no other tall line in sight."
  expect last_reason(with_grove(300, 220), [:curl], bridge)
    == "There was no curl in sight. Trees hid the cat."
}
