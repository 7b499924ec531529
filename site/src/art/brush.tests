test "each M begins a line, which follows its curves from end to end" {
  lines = lines_of("M 0 0 Q 10 20 20 0 M 5 5 L 5 17 C 5 25 13 25 13 17")
  expect lines.map(line => line.size) == [13, 25]
  expect [0, 6, 12].map(i => lines[0][i].svg()) == ["0.0 0.0", "10.0 10.0", "20.0 0.0"]
  expect [6, 18, 24].map(i => lines[1][i].svg()) == ["5.0 11.0", "9.0 23.0", "13.0 17.0"]
}

test "a ribbon goes out along one edge and back along the other" {
  expect ribbon([Vector(0, 0), Vector(10, 0)], part => (-1.0, 1.0 + part))
    == "M 0.0 -1.0 10.0 -1.0 10.0 2.0 0.0 1.0 Z"
}
