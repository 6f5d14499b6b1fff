import ../wall/samples { bricks_in, seam, sheet_with, square }

test "answers that overlap settle just their overlap" {
  answers = bricks_in("Aaa.") + bricks_in(".Aaa")
  expected: List<Mark> = [:tie(seam(0, 2)), :paint(square(0, 1), 0), :paint(square(0, 2), 0)]
  expect agreed_marks(Plan("####"), answers) == expected
}

test "one span from either of two parcels settles the joints, but no paint" {
  answers = bricks_in("Aa.") + bricks_in("Bb.")
  expect agreed_marks(Plan("###"), answers) == [:joint(seam(0, 2)), :tie(seam(0, 1))]
}

test "a small wall is reasoned out to the end" {
  puzzle = Puzzle("A###\n###B", "23 12")
  expect reason_out(puzzle) == sheet_with(puzzle, "AaBb\nAaaB")
}

test "reasoning doesn't choose between two walls that both keep the rules" {
  puzzle = Puzzle("A##\n###", "312")
  sheet = reason_out(puzzle)
  expect sheet.line(seam(1, 1)) == :open and sheet.line(seam(1, 2)) == :open
}
