import ../wall/samples { span, square }

fn ticks(laid: [Span]) -> List<Bool> {
  tally(Slip { stamp: square(0, 0), stamped: 2, others: [2, 2, 1] }, laid).map(it => it.is_laid)
}

test "each laid brick ticks off one item" {
  expect ticks([span(0, 0, 2)]) == [true, false, false, false]
  expect ticks([span(1, 0, 2), span(2, 0, 1)]) == [false, true, false, true]
}

test "a brick of the wrong length on the stamp ticks off nothing" {
  expect ticks([span(0, 0, 1)]) == [false, false, false, false]
}
