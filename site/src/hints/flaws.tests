import ../wall/samples { seam, sheet_with, span }

const sample = Puzzle("A####\n####o\n#####", "2")

fn flaw_of(tried: Span) -> Flaw? { find_flaw(sample, sheet_with(sample, "Aa"), tried) }

test "a brick can't run into a window or off the wall" {
  expect flaw_of(span(1, 3, 5)) == :no_room
  expect flaw_of(span(2, -1, 1)) == :no_room
}

test "a brick can't cross a joint" { expect flaw_of(span(0, 1, 3)) == :crosses(seam(0, 2)) }

test "a brick on a stamp has the stamp's length" {
  expect find_flaw(sample, Sheet(sample), span(0, 0, 3)) == :wrong_for_stamp(0)
  expect find_flaw(sample, Sheet(sample), span(0, 0, 2)) is none
}

test "neither end can line up with a joint in the next row" {
  expect flaw_of(span(1, 0, 2)) == :stacks(seam(1, 2), seam(0, 2))
  expect flaw_of(span(1, 2, 4)) == :stacks(seam(1, 2), seam(0, 2))
  expect flaw_of(span(2, 0, 2)) is none
}

test "a brick may end under a joint if it ends at a window" {
  puzzle = Puzzle("A###\n##o#", "2")
  expect find_flaw(puzzle, sheet_with(puzzle, "Aa"), span(1, 0, 2)) is none
}

test "a brick can't end where a joint has been ruled out" {
  expect flaw_of(span(0, 1, 2)) == :ends_at_tie(seam(0, 1))
}
