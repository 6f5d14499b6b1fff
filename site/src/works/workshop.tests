import ../hints/search { all_walls }
import ../wall/rules { is_rebuilt }
import ./packed { packed_puzzle }

test "every puzzle that's made has one answer, which reasoning finds" {
  puzzle = packed_puzzle(Plan("#######\n#oo#oo#\n#######\n###=###"), each(2..=4), each(0..10))
  expect is_rebuilt(puzzle, reason_out(puzzle).laid_bricks(puzzle.plan))
  expect all_walls(puzzle).size == 1
}
