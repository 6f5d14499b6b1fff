import ./samples { bricks_in, seam, sheet_with, span, square }

test "a new sheet has only its stamps" {
  expect Sheet(Puzzle("A#\n#B", "2 2")).marks()
    == [:paint(square(0, 0), 0), :paint(square(1, 1), 1)]
}

test "runs end at joints, windows and the wall's edges" {
  puzzle = Puzzle(".A##o#", "3")
  var sheet = Sheet(puzzle)
  sheet.add(:joint(seam(0, 2)))
  expect sheet.runs(puzzle.plan) == [span(0, 1, 2), span(0, 2, 4), span(0, 5, 6)]
}

test "a brick's marks lay that brick, with no joint beside a window" {
  puzzle = Puzzle("#A#o#", "2")
  sheet = sheet_with(puzzle, ".Aa..")
  expect sheet.laid_bricks(puzzle.plan) == bricks_in(".Aa..")
  expect sheet.line(seam(0, 1)) == :joint and sheet.line(seam(0, 3)) == :open
}

test "a painted run isn't laid until it's tied, since it could be two bricks" {
  puzzle = Puzzle("A#", "11")
  var sheet = Sheet(puzzle)
  expect sheet.painted_runs(puzzle.plan).is_empty()
  sheet.add(:paint(square(0, 1), 0))
  expect sheet.painted_runs(puzzle.plan) == bricks_in("Aa")
  expect sheet.laid_bricks(puzzle.plan).is_empty()
}

test "only the opposite mark contradicts" {
  sheet = sheet_with(Puzzle("A###", "2"), "Aa..")
  expect sheet.contradicts(:joint(seam(0, 1))) and sheet.contradicts(:tie(seam(0, 2)))
  expect sheet.contradicts(:paint(square(0, 1), 1))
  expect not sheet.contradicts(:joint(seam(0, 3)))
    and not sheet.contradicts(:paint(square(0, 2), 1))
}

test "a sheet doesn't fit if it marks a gap, repaints a stamp or has a color from no slip" {
  puzzle = Puzzle("A#oB", "2 1")
  expect sheet_with(puzzle, "Aa.B").fits(puzzle)
  strays: List<Mark> = [
    :joint(seam(0, 0)), :tie(seam(0, 2)), :joint(seam(0, 3)), :paint(square(0, 2), 0),
    :paint(square(0, 0), 1), :paint(square(0, 1), 2), :paint(square(0, 1), -1),
  ]
  for stray in strays { expect not Sheet(puzzle).with_marks([stray]).fits(puzzle) }
}
