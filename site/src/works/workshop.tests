import ../hints/search { all_walls }
import ../wall/rules { is_rebuilt }

fn make_puzzle(plan: Plan, usual_size: Int, seed: Int) -> Puzzle {
  var workshop = Workshop(plan, usual_size, seed)
  for _ in 0..2000 {
    if workshop.work() is some(puzzle) { return puzzle }
  }

  panic("the workshop never finished")
}

test "every puzzle that's made has one answer, which reasoning finds" {
  puzzle = make_puzzle(Plan("#######\n#oo#oo#\n#######\n###=###"), each(2..=4), each(0..10))
  expect is_rebuilt(puzzle, reason_out(puzzle).laid_bricks(puzzle.plan))
  expect all_walls(puzzle).size == 1
}
