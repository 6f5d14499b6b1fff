import random
import ../wall/samples { bricks_in, seam, sheet_with, square }
import ../works/packing { Packing }
import ./search { all_walls }

test "answers that overlap settle just their overlap" {
  answers = bricks_in("Aaa.") + bricks_in(".Aaa")
  expected: List<Mark> = [:tie(seam(0, 2)), :paint(square(0, 1), 0), :paint(square(0, 2), 0)]
  expect agreed_marks(Plan("####"), answers) == expected
}

test "one span from either of two parcels settles the joints, but no paint" {
  answers = bricks_in("Aa.") + bricks_in("Bb.")
  expect agreed_marks(Plan("###"), answers) == [:joint(seam(0, 2)), :tie(seam(0, 1))]
}

test "a small wall is reasoned out to the end" {
  puzzle = Puzzle("A###\n###B", "23 12")
  expect reason_out(puzzle) == sheet_with(puzzle, "AaBb\nAaaB")
}

test "reasoning doesn't choose between two walls that both keep the rules" {
  puzzle = Puzzle("A##\n###", "312")
  sheet = reason_out(puzzle)
  expect sheet.line(seam(1, 1)) == :open and sheet.line(seam(1, 2)) == :open
}

const small_house = Plan(".#####.\n#o###o#\n#######\n###=###")

test "whatever is reasoned out is true of every wall that answers the slips" (seed: u32) {
  var rng = random.new(seed)
  puzzle = Packing(small_house, 2 + rng.below(3), edit rng).puzzle()
  walls = all_walls(puzzle)
  expect not walls.is_empty()
  for mark in reason_out(puzzle).marks() {
    expect walls.all(wall => wall.any(brick => implies(small_house, brick, mark)))
  }
}

test "true marks never rule out a true brick, or lead to a false mark" (seed: u32) {
  var rng = random.new(seed)
  packing = Packing(small_house, 2 + rng.below(4), edit rng)
  wall = packing.bricks()
  truth = wall.flat_map(brick => marks_for(small_house, brick))
  var sheet = Sheet(packing.puzzle())
  for mark in rng.sample(truth, rng.below(truth.size)) { sheet.add(mark) }

  survey = Survey(packing.puzzle(), sheet)
  expect wall.all(brick => survey.laid.has(brick) or survey.possible.has(brick))
  expect deduce(survey).all(deduction => deduction.marks.all(mark => truth.has(mark)))
}
