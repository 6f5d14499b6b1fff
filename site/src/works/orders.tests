import ../hints/search { all_walls }
import ../wall/samples { square }
import ./packed { each_packed_model }

const shed = houses[0].puzzle

fn is_accepted(slips: [Slip]) -> Bool { Order { model: "shed", slips }.house() is not none }

test "an order is refused if its stamps are off its plan" {
  expect is_accepted(shed.slips)
  expect not is_accepted(houses[11].puzzle.slips)
}

test "an order is refused if its model isn't in the catalog" {
  expect Order { model: "demolished", slips: shed.slips }.house() is none
}

test "an order is refused if it has no slips" { expect not is_accepted([]) }

test "an order is refused if two stamps share a square" {
  var slips = copy shed.slips
  slips[1].stamp = slips[0].stamp
  expect not is_accepted(slips)
  expect not is_accepted(shed.slips + [shed.slips[each(0..3)]])
}

test "an order is refused if it has a brick too few or too many" {
  var slips = copy shed.slips
  slips[0].others = each([], [3, 1])
  expect not is_accepted(slips)
}

test "an order is refused if a length or a stamp is out of all range" {
  odd = each(Int.min_value(), -1, 0, 5, Int.max_value())
  slip = shed.slips[0]
  for changed in [
    Slip { ..slip, stamped: odd },
    Slip { ..slip, others: [3, odd] },
    Slip { ..slip, stamp: square(odd, 6) },
    Slip { ..slip, stamp: square(4, odd) },
  ] {
    expect not is_accepted([changed] + shed.slips[1..])
  }
}

test "an order is refused if its bricks add up, but it has no answer" {
  var slips = copy shed.slips
  (slips[0].others, slips[1].others) = ([4], [1])
  expect all_walls(Puzzle { ..shed, slips }).is_empty()
  expect not is_accepted(slips)
}

test "an order is refused if it has several answers, since hints couldn't finish it" {
  puzzle = Puzzle("##A###\n######\n##o##=\n####B=", "4332 4221")
  expect all_walls(puzzle).size > 1
  expect not is_accepted(puzzle.slips)
}

test "an order with a huge parcel is refused without being reasoned about" {
  slips = [Slip { stamp: square(2, 0), stamped: 1, others: [1, 2, 3, 4].repeat(8) }]
  expect Order { model: "folly", slips }.house() is none
}

test "whatever the workshop packs is accepted" {
  set_time_limit(120s)
  (model, puzzle) = each_packed_model()
  expect Order { model, slips: puzzle.slips }.house()?.puzzle == puzzle
}
