// The animals, without their strokes. Each stands on the ground about 38 units below its middle.
import ./brush { dab }
import ./paint { Layer, daubs, lines, spots, wash }

pub fn cat() -> List<Layer> {
  [
    wash(
      :ochre,
      "M -31 18 C -28 -20 24 -20 27 18 L 27 36 L 19 36 C 16 4 -14 4 -20 30 L -36 37 Z",
      0.7,
    ),
    daubs(:umber, "M -14 -6 L -10 5 M -3 -9 L -2 3 M 9 -7 L 6 4 M 19 1 L 13 9", 3.6),
    lines(
      "M -27 22 Q -31 34 -42 38 M -19 22 Q -22 34 -31 39 M 27 18 Q 29 30 25 38 M 16 20 Q 20 30 16 38",
      3.6,
    ),
    spots(:paper, dab(-39, 13, 12, 10), 1),
    wash(
      :ochre,
      dab(-39, 13, 13, 11) + "M -51 8 L -42 3 L -52 -5 Z M -37 3 L -28 7 L -29 -6 Z",
      0.7,
    ),
    lines("M -51 10 L -52 -5 L -42 3 L -37 3 L -29 -6 L -27 10 M -51 10 C -52 27 -28 28 -27 12"),
    lines(
      "M -47 12 Q -45 15 -42 12 M -37 12 Q -34 15 -32 12 M -48 18 L -60 16 M -48 20 L -59 23",
      1.7,
    ),
    spots(:vermilion, dab(-39.5, 17.5, 1.8, 1.3)),
  ]
}

pub fn tortoise() -> List<Layer> {
  [
    daubs(:umber, "M -17 25 L -22 38 M 26 25 L 31 38 M -50 10 Q -40 10 -30 23", 10),
    spots(:umber, dab(-47, 10, 8, 6)),
    wash(:jade, "M -30 24 C -26 -22 34 -22 38 24 Q 4 32 -30 24 Z", 0.55),
    lines("M -31 24 Q 4 32 40 24 L 49 27 M -6 3 L 13 3 L 19 15 L 11 27 M -6 3 L -12 15 L -5 27"),
    lines("M -6 3 L -11 -5 M 13 3 L 18 -5 M -12 15 L -26 14 M 19 15 L 34 14"),
    spots(:ink, dab(-49, 8, 1.4, 1.4)),
  ]
}

pub fn snake() -> List<Layer> {
  [
    wash(:moss, dab(4, 22, 54, 15), 0.4),
    daubs(
      :moss,
      "M -8 4 Q -9 -10 -16 -18 M -4 4 Q -2 -14 4 -24 M 0 4 Q 6 -6 14 -10 M 40 8 Q 40 -4 35 -11 M 43 8 Q 46 -2 53 -6",
      3,
    ),
    spots(:ink, "M -35 17 Q -40 10 -49 12 Q -57 15 -55 20 Q -46 27 -38 22 Z"),
    spots(:paper, dab(-48, 16, 1.7, 1.7), 1),
    daubs(:vermilion, "M -55 19 L -61 20 L -66 17 M -61 20 L -65 24", 2),
    spots(
      :ochre,
      dab(-27, 5, 1.8, 1.6)
        + dab(-13, 13, 1.6, 1.8)
        + dab(-1, 23, 1.8, 1.6)
        + dab(12, 13, 1.4, 1.6),
    ),
  ]
}

pub fn heron() -> List<Layer> {
  [
    wash(:indigo, dab(2, 39, 36, 7), 0.35),
    wash(:indigo, "M -16 -26 Q 6 -40 38 -8 Q 14 -6 2 -9 Q -16 -12 -16 -26 Z", 0.6),
    daubs(:indigo, "M -10 -18 C -34 -28 -8 -40 -18 -52", 7),
    lines(
      "M -12 -29 Q 10 -37 38 -8 M -6 -22 Q 10 -12 30 -10 M 2 -24 Q 14 -20 26 -13 M 8 -9 L 23 6 L 6 13"
    ),
    spots(:indigo, dab(-20, -52, 6, 4.5)),
    daubs(:ochre, "M -23 -52 L -46 -46", 4.5),
    lines("M -16 -55 Q -6 -58 2 -52", 1.6),
    spots(:vermilion, dab(-20, -56, 3.5, 1.8)),
    spots(:ink, dab(-22, -52, 1.1, 1.1)),
    daubs(:moss, "M -28 38 Q -28 22 -36 12 M -24 38 Q -22 26 -16 20 M 30 39 Q 32 28 39 22", 2.6),
  ]
}

pub fn snail() -> List<Layer> {
  [
    wash(:umber, "M -52 38 Q -30 24 14 24 Q 26 22 29 6 Q 37 -2 43 8 Q 43 36 24 39 Z", 0.45),
    spots(:paper, dab(-6, 3, 27, 28), 1),
    wash(:ochre, dab(-6, 3, 28, 29), 0.7),
    lines("M -52 38 Q 0 41 24 39 Q 43 35 43 8 Q 37 -2 29 6 Q 27 20 18 24 M -26 30 Q 8 38 20 14"),
    lines("M 33 2 L 29 -13 M 39 2 L 46 -12", 2),
    spots(:ink, dab(29, -14, 2, 2) + dab(46, -13, 2, 2)),
  ]
}

pub fn squirrel() -> List<Layer> {
  [
    wash(:vermilion, "M 2 32 C -10 0 -2 -38 28 -38 C 62 -36 62 14 34 15 Q 20 18 14 32 Z", 0.3),
    wash(:vermilion, "M -26 -4 Q 2 -2 8 26 Q 6 39 -26 38 Q -34 18 -26 -4 Z", 0.55),
    wash(:vermilion, "M -46 -8 Q -38 -22 -27 -20 L -21 -32 L -17 -16 Q -12 2 -30 1 Z", 0.55),
    lines("M -30 1 Q -42 -1 -46 -8 Q -38 -22 -27 -20 L -21 -32 L -17 -16 L -16 -5 Q 2 2 7 26"),
    lines(
      "M -29 14 Q -32 28 -24 35 M -6 18 Q -22 20 -15 36 L -32 38 M -15 38 Q 4 40 7 28 M -22 8 Q -30 14 -38 9"
    ),
    spots(:umber, dab(-42, 8, 4.5, 5.5)),
    spots(:ink, dab(-33, -11, 1.8, 1.8) + dab(-46, -8, 1.5, 1.3)),
  ]
}
