// The plants, the water and the rock, without their strokes.
import ./brush { dab }
import ./paint { Layer, daubs, lines, spots, wash }

pub fn mushroom() -> List<Layer> {
  [
    wash(:moss, dab(0, 37, 42, 6), 0.4),
    wash(:vermilion, "M -39 0 C -35 -47 27 -47 31 0 Q -4 8 -39 0 Z", 0.7),
    spots(
      :paper,
      dab(-18, -13, 5, 4) + dab(0, -23, 4.5, 3.5) + dab(14, -9, 5, 4) + dab(-3, -6, 3, 2.5),
      0.95,
    ),
    wash(:ochre, "M -11 4 L 4 4 L 9 37 L -15 37 Z", 0.3),
    lines("M -38 0 Q -4 9 31 0 M -11 5 Q -10 22 -16 36 Q -4 41 9 36 Q 3 22 4 5"),
    daubs(:moss, "M 24 37 Q 24 26 19 19 M 28 37 Q 30 24 38 18 M -28 37 Q -29 28 -36 23", 2.8),
  ]
}

pub fn stream() -> List<Layer> {
  [
    wash(
      :indigo,
      "M -60 -2 Q -40 -26 -10 -14 Q 24 -24 60 -8 Q 66 14 48 26 Q 16 34 -8 26 Q -40 34 -58 20 Z",
      0.42,
    ),
    daubs(:paper, "M -46 20 L -24 19 M 6 22 L 34 23 M -18 -9 L 2 -10", 2.5),
    wash(:ink, dab(-40, 33, 11, 6) + dab(-23, 37, 6, 3.5) + dab(42, 31, 8, 5), 0.4),
    daubs(
      :moss,
      "M 36 -14 Q 36 -32 28 -42 M 41 -13 Q 42 -30 49 -40 M 45 -12 Q 50 -22 58 -25 M -42 -16 Q -44 -28 -51 -32 M -38 -17 Q -37 -28 -32 -35",
      3,
    ),
    spots(:vermilion, "M 8 15 Q 16 8 25 14 L 31 10 L 30 19 L 25 16 Q 16 21 8 15 Z"),
  ]
}

pub fn pine() -> List<Layer> {
  [
    wash(:moss, dab(0, 39, 30, 5), 0.4),
    wash(:jade, "M -26 -40 Q -14 -62 4 -58 Q 22 -56 28 -42 Q 0 -35 -26 -40 Z", 0.75),
    wash(:jade, "M -52 -14 Q -40 -36 -22 -30 Q -8 -28 -6 -18 Q -30 -10 -52 -14 Z", 0.7),
    wash(:jade, "M 8 -8 Q 16 -30 34 -25 Q 50 -22 55 -7 Q 30 -2 8 -8 Z", 0.7),
    wash(:jade, "M -42 12 Q -32 -4 -20 0 Q -10 2 -9 9 Q -26 15 -42 12 Z", 0.55),
    lines(
      "M 0 -6 Q -14 -16 -36 -16 M 0 6 Q 16 -6 40 -8 M 0 20 Q -12 10 -28 10 M 0 34 L -11 41 M 0 34 L 11 41",
      3,
    ),
    lines(
      "M -34 -17 L -42 -25 M -30 -17 L -30 -29 M -26 -17 L -18 -26 M 28 -9 L 20 -19 M 32 -9 L 32 -22 M 36 -9 L 45 -17 M -5 -41 L -16 -50 M 5 -42 L 16 -51",
      1.3,
    ),
  ]
}

pub fn pumpkin() -> List<Layer> {
  [
    wash(
      :moss,
      "M 24 36 Q 26 12 52 16 Q 54 38 24 36 Z M -32 37 Q -36 20 -56 24 Q -52 42 -32 37 Z",
      0.65,
    ),
    wash(:ochre, dab(-4, 13, 29, 26), 0.85),
    wash(:vermilion, dab(-2, 16, 24, 21), 0.35),
    daubs(:umber, "M -7 -10 Q -24 12 -9 35 M -1 -10 Q 16 12 2 35 M -4 -8 Q -5 12 -3 34", 2),
    daubs(:jade, "M -4 -9 Q -5 -18 -12 -22", 7),
  ]
}

pub fn mountain() -> List<Layer> {
  [
    wash(:indigo, "M 10 -8 L 32 -22 Q 46 4 64 26 L 10 30 Z", 0.25),
    wash(:indigo, "M -62 30 L -50 9 Q -20 -9 -2 -42 Q 16 -9 47 9 L 58 32 Q 0 40 -62 30 Z", 0.5),
    spots(:paper, "M -2 -41 L -19 -15 L -9 -19 L -4 -9 L 3 -19 L 14 -15 Z", 0.95),
    lines("M -5 -6 L -12 6 L -10 14 M 8 -8 L 16 4 L 15 12 M -24 0 L -33 14", 1.8),
    daubs(:paper, "M -64 22 Q -30 16 -4 22 M 60 26 Q 30 20 6 29", 7),
    spots(:jade, dab(-36, 33, 7, 4) + dab(-24, 35, 5, 3) + dab(30, 35, 7, 3.5), 0.7),
  ]
}

pub fn fern() -> List<Layer> {
  [
    wash(:moss, dab(0, 38, 36, 6) + dab(16, -26, 23, 20), 0.4),
    daubs(:jade, "M -4 4 Q 1 20 1 39", 6),
    lines("M -1 38 Q -14 8 -50 -2 M 3 38 Q 20 16 52 14", 1.8),
    daubs(
      :moss,
      "M -9 24 L -24 31 M -16 16 L -34 24 M -25 9 L -42 16 M -35 3 L -49 8 M -13 19 L -13 3 M -21 12 L -22 -5 M -30 6 L -32 -9 M -40 1 L -43 -10",
      6,
    ),
    daubs(
      :moss,
      "M 14 27 L 26 37 M 23 21 L 35 32 M 33 17 L 43 27 M 43 15 L 52 22 M 16 25 L 16 10 M 26 19 L 28 5 M 37 16 L 41 4",
      6,
    ),
  ]
}
