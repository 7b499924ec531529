// The one drawing of each stroke. A card, the air and a landmark all show this same outline.
import ../rules/things { Mark, Stroke }
import ./brush
import ./vector { Vector }

const width = 8.6

// The line that the hand follows.
pub table spine(stroke: Stroke) -> Str {
  :arch   => "M -40 20 C -37 -7 -19 -20 0 -20 C 19 -20 37 -7 40 20"
  :ripple => "M -43 5 C -34 -13 -27 -13 -18 0 C -10 12 -4 12 4 0 C 12 -13 19 -13 27 0 C 32 8 38 9 44 1"
  :line   => "M 0 -43 Q 1 -20 0 0 Q -1 20 0 45"
  :ring   => "M -20 25 C -42 6 -31 -32 0 -32 C 18 -32 32 -18 32 0 C 32 24 6 40 -18 28"
  :peak   => "M -43 22 Q -16 6 -3 -20 Q 0 -26 3 -20 Q 16 6 44 22"
  :curl   => "M -22 38 C -38 8 -30 -30 2 -30 C 32 -30 38 12 10 17 C -10 20 -16 -8 1 -10 Q 12 -10 9 2"
}

const spine_points = Stroke.all.map(stroke => brush.lines_of(spine(stroke))[0])

pub fn outline(stroke: Stroke) -> Text { brush.dry(spine_points[Int(stroke)], width) }

// Points along a stroke, measured from the middle of the thing that it's in.
pub fn points_of(mark: Mark) -> List<Vector> {
  middle = Vector(F64(mark.x), F64(mark.y))
  spine_points[Int(mark.stroke)].map(at => middle + at * (F64(mark.percent) / 100.0))
}

expect Set.of(Stroke.all.map(outline)).size == Stroke.all.size
