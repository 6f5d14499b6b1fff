import ../hints/hint { find_hint }
import ../hints/search { all_walls }
import ../wall/rules { is_rebuilt }
import ../wall/sheet { Sheet }

test "every house has its own id" { expect Set.of(houses.map(house => house.id)).size == 12 }

test "every house has exactly one answer" {
  set_time_limit(120s)
  expect all_walls(houses[each(0..12)].puzzle).size == 1
}

test "hints alone rebuild every house, and none has more than five bricks to dismiss" {
  puzzle = houses[each(0..12)].puzzle
  var sheet = Sheet(puzzle)
  while find_hint(puzzle, sheet, sheet) is some(next) {
    expect next.dismissals.size <= 5
    for mark in next.deduction.marks { sheet.add(mark) }
  }

  expect is_rebuilt(puzzle, sheet.laid_bricks(puzzle.plan))
}
