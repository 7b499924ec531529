import ./first_village { first_puzzle }
import ./things { Thing }

fn on_road(thing: Thing, x: Int) -> Landmark { Landmark { thing, at: Point { x, y: 100 } } }

const cat = on_road(:cat, 100)
const kettle = on_road(:kettle, 600)
const bridge = on_road(:bridge, 700)
const stream = on_road(:stream, 900)
const road = Village { start: Point { x: 300, y: 100 }, landmarks: [bridge, stream, kettle, cat] }

// One arch takes the traveler to the cat, and a friend from the stream to the bridge.
fn with_friend(start: Point, goal: Landmark) -> Puzzle? {
  Puzzle.checked(road, cat, [:arch, :ripple], [0], friend: Errand { start, goal })
}

const pair: Puzzle = with_friend(stream.at, bridge) else panic("the road can't be crossed")

fn visits(gestures: [Stroke]) -> List<Text> {
  pair.routes(gestures).map(legs => legs.map(leg => leg.found?.thing.label else "shrug").join(", "))
}

test "each follows the gestures from their own place" {
  expect visits([:arch, :arch]) == ["cat, bridge", "bridge, cat"]
  expect visits([:arch, :curl]) == ["cat, shrug", "bridge, cat"]
  expect visits([:ripple, :arch]) == ["kettle, bridge", "kettle, bridge"]
}

test "a row arrives only if it leaves each at their own goal" {
  expect pair.brings_everyone([:arch]) and pair.brings_everyone([:arch, :ring])
  expect not pair.brings_everyone([])
  expect not pair.brings_everyone([:arch, :arch])
  expect not pair.brings_everyone([:arch, :curl])
  expect not pair.brings_everyone([:ripple, :arch])
}

test "there's no puzzle for two unless the friend goes from a thing to a goal of their own" {
  expect with_friend(stream.at, kettle) is none
  expect with_friend(bridge.at, cat) is none
  expect with_friend(Point { x: 800, y: 100 }, bridge) is none
}

test "there's no puzzle without a solution that works" {
  (village, goal, hand) = (first_puzzle.village, first_puzzle.goal, first_puzzle.hand)
  expect Puzzle.checked(village, goal, hand, [1, 0]) is not none
  expect Puzzle.checked(village, goal, hand, [0]) is none
  expect Puzzle.checked(village, goal, hand, [0, 0]) is none
}
