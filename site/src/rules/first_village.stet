// The first village is laid out by hand, to teach that the way to the bridge is past the cat.
import ./puzzle { Puzzle }
import ./sight { Grove, Point }
import ./village { Landmark, Village }

const bridge = Landmark { thing: :bridge, at: Point { x: 700, y: 435 } }

const layout = Village {
  start: Point { x: 130, y: 450 },
  landmarks: [
    bridge,
    Landmark { thing: :cat, at: Point { x: 390, y: 560 } },
    Landmark { thing: :kettle, at: Point { x: 330, y: 270 } },
    Landmark { thing: :stream, at: Point { x: 870, y: 590 } },
    Landmark { thing: :pine, at: Point { x: 540, y: 125 } },
    Landmark { thing: :teahouse, at: Point { x: 860, y: 210 } },
  ],
  groves: [
    Grove { center: Point { x: 130, y: 130 }, radius: 72 },
    Grove { center: Point { x: 620, y: 275 }, radius: 62 },
  ],
}

// This is worked out as the page is built, so a mistake in it stops the build.
pub const first_puzzle: Puzzle = Puzzle.checked(
  layout,
  bridge,
  [:arch, :arch, :ripple, :line],
  [0, 1],
) else panic("the first village can't be crossed")
