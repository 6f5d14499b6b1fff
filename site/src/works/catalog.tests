import random
import ../hints/deductions { reason_out }
import ../hints/hint { find_hint, settled_marks }
import ../hints/search { all_walls }
import ../play/moves { make_move }
import ../wall/rules { is_rebuilt }
import ../wall/sheet { Sheet, marks_for }

test "every house has its own id" { expect Set.of(houses.map(house => house.id)).size == 12 }

test "every house has exactly one answer" {
  set_time_limit(120s)
  expect all_walls(houses[each(0..12)].puzzle).size == 1
}

test "hints alone rebuild every house, and none has more than six bricks to dismiss" {
  puzzle = houses[each(0..12)].puzzle
  var sheet = Sheet(puzzle)
  while find_hint(puzzle, sheet, sheet) is some(next) {
    expect next.dismissals.size <= 6
    for mark in next.deduction.marks { sheet.add(mark) }
  }

  expect is_rebuilt(puzzle, sheet.laid_bricks(puzzle.plan))
}

test "hints rebuild every house even after bricks have been laid at random" {
  set_time_limit(120s)
  puzzle = houses[each(0..12)].puzzle
  var rng = random.new(each(0..3)), sheet = Sheet(puzzle)
  spans = [1, 2, 3].flat_map(n => sheet.runs(puzzle.plan).flat_map(run => run.parts(n)))
  for span in rng.sample(spans, 12) {
    make_move(puzzle, edit sheet, :lay(span, rng.below(puzzle.slips.size)))
  }

  reasoned = reason_out(puzzle)
  while find_hint(puzzle, settled_marks(puzzle, sheet, reasoned), sheet) is some(next) {
    expect sheet.fits(puzzle)
    sheet = sheet.with_marks(next.deduction.marks)
  }

  expect is_rebuilt(puzzle, sheet.laid_bricks(puzzle.plan))
}

// Check rubs out whatever isn't settled.
test "in every house, the marks that are settled are just the player's right ones" {
  set_time_limit(120s)
  puzzle = houses[each(0..12)].puzzle
  truth = all_walls(puzzle)[0].flat_map(brick => marks_for(puzzle.plan, brick))
  var rng = random.new(1), sheet = Sheet(puzzle).with_marks(rng.sample(truth, truth.size / 2))
  spans = [1, 2, 3, 4].flat_map(n => Sheet(puzzle).runs(puzzle.plan).flat_map(run => run.parts(n)))
  reasoned = reason_out(puzzle)
  for span in rng.sample(spans, 12) {
    make_move(puzzle, edit sheet, :lay(span, rng.below(puzzle.slips.size)))
    expect settled_marks(puzzle, sheet, reasoned).marks()
      == sheet.marks().filter(mark => truth.has(mark))
  }
}
