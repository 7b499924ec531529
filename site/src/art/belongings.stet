// What the villagers have left about, without the strokes.
import ./brush { dab }
import ./paint { Layer, daubs, lines, spots, wash }

pub fn parasol() -> List<Layer> {
  [
    wash(:indigo, dab(4, 38, 38, 6), 0.25),
    wash(:vermilion, "M -37 -10 C -33 -58 33 -58 37 -10 Z", 0.55),
    lines(
      "M -37 -10 L -19 -13 L 0 -11 L 19 -13 L 37 -10 M 0 -45 Q -16 -34 -19 -13 M 0 -45 Q 16 -34 19 -13 M 0 -56 L 0 -12",
      1.7,
    ),
    wash(:indigo, "M 12 28 L 40 28 L 46 37 L 10 37 Z", 0.6),
    daubs(:ochre, "M -36 -8 L -37 3 M 36 -8 L 37 3", 3.5),
  ]
}

pub fn boat() -> List<Layer> {
  [
    wash(:indigo, dab(0, 28, 57, 14), 0.38),
    wash(:ochre, "M -23 3 C -20 -30 24 -30 27 3 Z", 0.6),
    wash(:umber, "M -56 -8 Q -20 8 56 -3 Q 44 18 24 18 L -24 18 Q -46 14 -56 -8 Z", 0.75),
    lines("M -57 -9 Q -20 10 57 -3 M -55 -6 Q -46 12 -32 16 M 56 -2 Q 48 13 34 17"),
    lines("M -8 -17 L -10 2 M 2 -20 L 2 2 M 12 -17 L 14 2", 1.3),
    daubs(:umber, "M 36 -26 L 58 18", 3),
  ]
}

pub fn kettle() -> List<Layer> {
  [
    wash(:indigo, dab(22, -32, 36, 11), 0.14),
    daubs(:vermilion, "M 0 40 Q -6 34 -3 28 M 10 41 Q 14 34 9 27 M 20 40 Q 26 35 23 28", 7),
    wash(
      :jade,
      "M -4 -1 L 24 -1 C 42 10 38 30 24 31 L -4 31 Q -14 28 -15 21 Q -24 10 -24 -16 L -17 -18 Q -16 2 -10 5 Z",
      0.75,
    ),
    lines(
      "M -4 -1 L 24 -1 C 42 10 38 30 24 31 L -4 31 M -4 31 Q -14 28 -15 21 Q -24 10 -24 -16 M -17 -18 Q -16 2 -10 5 L -4 -1 M -8 9 Q 10 13 31 8"
    ),
    daubs(:umber, "M 55 4 L 35 14 M -12 43 L 32 39 M 34 44 L -8 39", 5.5),
    spots(:ink, dab(10, -5, 4, 3.5), 0.6),
  ]
}

pub fn banner() -> List<Layer> {
  [
    wash(:moss, dab(-26, 39, 28, 5), 0.5),
    wash(
      :vermilion,
      "M -30 -32 C -19 -48 -12 -48 -4 -36 C 3 -25 8 -25 16 -36 C 23 -48 29 -48 36 -36 Q 44 -26 52 -35 L 43 -20 L 53 -9 Q 44 -2 36 -12 C 29 -23 23 -23 16 -12 C 8 -1 3 -1 -4 -12 C -12 -23 -19 -23 -30 -8 Z",
      0.65,
    ),
    spots(:ochre, dab(-34, -52, 4.5, 4.5)),
    wash(:ink, dab(-44, 37, 7, 5) + dab(-23, 38, 8, 4.5), 0.4),
  ]
}

pub fn scarecrow() -> List<Layer> {
  [
    wash(:ochre, dab(0, 38, 42, 7) + "M -24 -28 Q -9 -37 0 -53 Q 9 -37 25 -28 Z", 0.6),
    wash(:ochre, dab(0, -21, 10, 9), 0.35),
    wash(:indigo, "M -36 -13 L 36 -13 L 35 2 L 14 0 L 17 17 L -17 17 L -14 0 L -35 2 Z", 0.45),
    lines("M -43 -11 L 44 -12 M -10 -27 Q -11 -13 0 -13 Q 11 -13 10 -27", 1.8),
    daubs(
      :ochre,
      "M -35 -7 L -48 -3 M -35 -4 L -44 4 M 35 -7 L 48 -3 M 35 -4 L 44 4 M -26 39 L -30 23 M -20 39 L -18 25 M 22 39 L 20 25 M 29 39 L 34 24",
      3,
    ),
    spots(
      :ink,
      dab(-4, -22, 1.4, 1.4)
        + dab(4, -22, 1.4, 1.4)
        + dab(33, -18, 6, 4.5)
        + "M 26 -25 L 20 -23 L 30 -18 L 46 -16 L 32 -25 Z",
      0.75,
    ),
  ]
}

pub fn gong() -> List<Layer> {
  [
    daubs(:vermilion, "M -43 40 L -33 -40 M 43 40 L 33 -40 M -48 -42 Q 0 -34 50 -42", 6),
    lines("M -12 -38 L -9 -23 M 12 -38 L 9 -23", 1.7),
    wash(:ochre, dab(0, 0, 24, 24), 0.9),
    spots(:umber, dab(0, 0, 6, 6) + dab(22, 37, 5, 4.5), 0.7),
    daubs(:umber, "M 20 37 L -10 41", 3),
  ]
}
