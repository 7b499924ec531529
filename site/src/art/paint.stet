// A drawing is a list of layers, each in one pigment.
import ../rules/puzzle { Role }
import ./brush

// A pigment's gray is the thinned ink that stands in for it in a drawing with no color.
pub table Pigment | color: Literal | gray: Literal {
  ink             | "#1b1a1f"      | "#1b1a1f"
  paper           | "#fbf9f3"      | "#fbf9f3"
  vermilion       | "#c63d24"      | "#94827c"
  ochre           | "#d69a3c"      | "#b8b0a2"
  umber           | "#8a6546"      | "#847c75"
  moss            | "#6f9150"      | "#959c8e"
  jade            | "#3c7566"      | "#75827e"
  indigo          | "#46709c"      | "#838c97"
}

pub fn Pigment.of_prints(role: Role) -> Pigment {
  if role == :traveler { :ink } else { :indigo }
}

// A wash bleeds into the paper, and any other layer keeps its edge.
pub data Layer { outline: Text, pigment: Pigment, opacity: F64, is_wash: Bool = false }

// These are thin and gray, so that nobody takes one for a stroke that can be mimed.
pub fn lines(path: Str, width: F64 = 2.3) -> Layer {
  Layer { outline: brush.wet(path, width), pigment: :ink, opacity: 0.6 }
}

pub fn daubs(pigment: Pigment, path: Str, width: F64) -> Layer {
  Layer { outline: brush.wet(path, width), pigment, opacity: 0.7 }
}

pub fn wash(pigment: Pigment, outline: Str, opacity: F64 = 0.45) -> Layer {
  Layer { outline, pigment, opacity, is_wash: true }
}

pub fn spots(pigment: Pigment, outline: Str, opacity: F64 = 0.85) -> Layer {
  Layer { outline, pigment, opacity }
}
