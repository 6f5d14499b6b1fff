import ../wall/samples { bricks_in, sheet_with }

test "a survey lists the bricks that no reason rules out" {
  puzzle = Puzzle("A###\n###B", "23 12")
  survey = Survey(puzzle, sheet_with(puzzle, "Aa"))
  expect survey.laid == bricks_in("Aa")
  expect survey.possible == bricks_in("\nAaaB") + bricks_in("..Bb\n.Bb.")
  expect survey.leftovers(0) == [3] and survey.leftovers(1) == [2]
}
