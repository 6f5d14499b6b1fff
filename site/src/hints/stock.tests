import ../wall/samples { span, square }

const slip = Slip { stamp: square(0, 0), stamped: 2, others: [1, 2, 3] }

test "the stamped brick doesn't use up a leftover of its length" {
  expect leftovers(slip, []) == [3, 2, 1]
  expect leftovers(slip, [span(0, 0, 2)]) == [3, 2, 1]
  expect leftovers(slip, [span(0, 0, 2), span(1, 0, 2)]) == [3, 1]
}

test "a chain uses each leftover only once" {
  free = [span(0, 2, 5), span(0, 5, 8), span(0, 5, 6)]
  expect within_reach(slip, [span(0, 0, 2)], free) == [span(0, 0, 2), span(0, 2, 5), span(0, 5, 6)]
}

test "a chain can pass through a laid brick" {
  laid = [span(0, 0, 2), span(1, 0, 3)]
  expect within_reach(slip, laid, [span(2, 2, 3), span(2, 4, 6)]) == laid[..] + [span(2, 2, 3)]
}

test "a laid brick that can't be joined to the stamp reaches nothing" {
  expect within_reach(slip, [span(0, 0, 2), span(5, 0, 3)], [span(6, 0, 1)]) == [span(0, 0, 2)]
}
