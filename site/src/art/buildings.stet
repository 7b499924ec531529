// What the villagers have built, without the strokes.
import ./brush { dab }
import ./paint { Layer, daubs, lines, spots, wash }

pub fn bridge() -> List<Layer> {
  [
    wash(:indigo, "M -26 14 Q 0 8 26 14 L 44 40 Q 0 48 -44 40 Z", 0.45),
    daubs(:paper, "M -20 26 L 4 25 M -2 35 L 26 34", 2.5),
    wash(:moss, dab(-52, 35, 14, 6) + dab(52, 35, 14, 6), 0.6),
    daubs(:vermilion, "M -60 14 C -52 -20 -26 -35 0 -35 C 26 -35 52 -20 60 14", 3.6),
    daubs(
      :vermilion,
      "M -62 10 L -48 20 M -50 -16 L -38 -1 M -28 -34 L -21 -13 M 0 -40 L 0 -17 M 28 -34 L 21 -13 M 50 -16 L 38 -1 M 62 10 L 48 20",
      4.5,
    ),
  ]
}

pub fn well() -> List<Layer> {
  [
    wash(:umber, "M -39 -12 Q -15 -26 0 -52 Q 15 -26 40 -12 Q 0 -30 -39 -12 Z", 0.5),
    wash(
      :umber,
      "M -27 -18 L -22 -18 L -22 22 L -27 22 Z M 22 -18 L 27 -18 L 27 22 L 22 22 Z",
      0.6,
    ),
    wash(:indigo, "M -32 22 L 32 22 L 31 41 L -31 41 Z", 0.35),
    lines(
      "M -33 22 L 33 22 L 31 41 M -32 22 L -31 41 L 31 41 M -30 31 L 30 32 M -12 23 L -12 31 M 14 23 L 14 31 M 1 32 L 1 40",
      2,
    ),
    spots(:ochre, "M -8 9 L 8 9 L 6 21 L -6 21 Z"),
  ]
}

pub fn waterwheel() -> List<Layer> {
  [
    wash(:indigo, dab(0, 33, 55, 13), 0.4),
    wash(:ochre, dab(0, -12, 31, 31), 0.3),
    daubs(
      :umber,
      "M 0 -12 L 0 -55 M 0 -12 L 30 -42 M 0 -12 L 43 -12 M 0 -12 L 30 18 M 0 -12 L 0 29 M 0 -12 L -30 18 M 0 -12 L -43 -12 M 0 -12 L -30 -42",
      4,
    ),
    daubs(
      :umber,
      "M -6 -53 L 7 -53 M 25 -46 L 34 -37 M 41 -18 L 41 -5 M 34 13 L 25 22 M -34 13 L -25 22 M -41 -6 L -41 -19 M -34 -37 L -25 -46",
      5,
    ),
    spots(:umber, dab(0, -12, 6, 6), 1),
    spots(:indigo, dab(44, 12, 1.8, 2.4) + dab(50, 18, 1.5, 2) + dab(49, 5, 1.3, 1.7), 0.6),
  ]
}

pub fn gate() -> List<Layer> {
  [
    wash(:ochre, "M -52 -30 L 52 -30 L 52 38 L -52 38 Z", 0.35),
    spots(:paper, dab(0, 7, 27, 27), 1),
    wash(:indigo, "M -53 -41 L 53 -41 L 59 -29 L -59 -29 Z", 0.7),
    lines(
      "M -59 -29 L 59 -29 M -54 38 L -22 38 M 22 38 L 54 38 M -46 22 L -36 22 M 36 -12 L 47 -12 M 40 -6 L 50 -6"
    ),
    lines(
      "M -40 -40 L -43 -30 M -20 -40 L -22 -30 M 0 -40 L 0 -30 M 20 -40 L 22 -30 M 40 -40 L 43 -30 M 24 14 Q 8 12 -8 0 M 8 10 L 6 -4",
      1.7,
    ),
    spots(
      :vermilion,
      dab(-8, 0, 3, 3) + dab(6, -5, 3, 3) + dab(1, 10, 2.5, 2.5) + dab(14, 8, 2.5, 2.5),
      0.6,
    ),
  ]
}

pub fn teahouse() -> List<Layer> {
  [
    wash(:indigo, "M -50 4 Q -18 -15 0 -48 Q 18 -15 51 4 Z", 0.55),
    wash(:ochre, "M -34 5 L 34 5 L 34 35 L -34 35 Z", 0.4),
    lines("M -46 5 L 47 5 M -34 6 L -34 35 M 34 6 L 34 35 M -42 36 L 43 36 M -14 41 L 15 41"),
    lines(
      "M -30 15 L -14 15 M -30 24 L -14 24 M -22 8 L -22 33 M 14 15 L 30 15 M 14 24 L 30 24 M 22 8 L 22 33",
      1.2,
    ),
    wash(:ink, "M -10 8 L 10 8 L 10 35 L -10 35 Z", 0.45),
    spots(:vermilion, dab(45, 16, 5, 7)),
  ]
}

pub fn lantern() -> List<Layer> {
  [
    wash(:ochre, dab(0, -7, 36, 26), 0.22),
    wash(:moss, dab(0, 39, 34, 5), 0.5),
    wash(:ink, "M -30 -20 Q -11 -31 0 -51 Q 11 -31 31 -20 Z", 0.35),
    spots(:ochre, dab(0, -7, 15, 15)),
    spots(:vermilion, "M 0 -16 Q 8 -4 0 0 Q -7 -4 0 -16 Z"),
    wash(:ink, "M -21 11 L 21 11 L 8 19 L 9 31 L 20 39 L -20 39 L -9 31 L -8 19 Z", 0.33),
    lines("M -22 11 L 22 11 M -20 12 L -8 19 L -9 31 L -20 39 M 20 12 L 8 19 L 9 31 L 20 39"),
  ]
}
