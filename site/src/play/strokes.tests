import random
import ../wall/samples { seam, sheet_with, square }
import ../wall/sheet { Mark }

const sample = Puzzle("A######\n###o##B", "224 13")
const blank = Sheet(sample)

fn stroke(tool: Tool, slip: Int?, path: [(Int, Int)]) -> Stroke {
  spots = path.map(((row, column)) => Spot { square: square(row, column), seam: seam(row, column) })
  Stroke { tool, slip, first: spots[0], rest: spots[1..] }
}

test "a dragged brick keeps to its row, and stops at a window or at four squares" {
  expect stroke(:lay, 0, [(0, 6), (1, 0)]).sheet_after(sample, blank)
    == sheet_with(sample, "...Aaaa")
  expect stroke(:lay, 0, [(1, 1), (1, 6)]).sheet_after(sample, blank) == sheet_with(sample, "\n.Aa")
}

test "a tap lays a 1, recolors it with another slip, and lifts it with the same one" {
  laid = stroke(:lay, 0, [(0, 3)]).sheet_after(sample, blank)
  expect laid == sheet_with(sample, "...A")
  expect stroke(:lay, 1, [(0, 3)]).sheet_after(sample, laid) == sheet_with(sample, "...B")
  expect stroke(:lay, 0, [(0, 3)]).sheet_after(sample, laid) == blank
}

test "a tap on a stamp or its brick picks up the slip, and lays it only if it's a 1" {
  laid = sheet_with(sample, "Aa")
  tap = stroke(:lay, 1, [(0, 1)])
  expect tap.slip_after(sample, laid) == 0 and tap.sheet_after(sample, laid) == laid
  expect stroke(:lay, none, [(0, 0)]).sheet_after(sample, blank) == blank
  expect stroke(:lay, none, [(1, 6)]).sheet_after(sample, blank) == sheet_with(sample, "\n......B")
}

test "paint is dragged from a stamp, over the squares that a quick drag skips" {
  sheet = stroke(:paint, 0, [(1, 6), (1, 1)]).sheet_after(sample, blank)
  expect [0, 1, 2, 3, 4, 5].filter(column => sheet.paint(square(1, column)) == 1) == [1, 2, 4, 5]
}

test "the joint tool goes from a joint to a tie to nothing" {
  tap = stroke(:joint, none, [(0, 4)])
  once = tap.sheet_after(sample, blank)
  twice = tap.sheet_after(sample, once)
  expect once.has(:joint(seam(0, 4))) and twice.has(:tie(seam(0, 4)))
  expect tap.sheet_after(sample, twice) == blank
}

test "a tap takes back neither a tap on another seam, nor a mark that was made since" {
  once = stroke(:joint, none, [(0, 2)]).sheet_after(sample, blank)
  elsewhere = Stroke { ..stroke(:joint, none, [(0, 4)]), untapped: blank }
  expect elsewhere.sheet_after(sample, once) == once.with_marks([:joint(seam(0, 4))])

  hinted = once.with_marks([:paint(square(1, 0), 0)])
  again = Stroke { ..stroke(:joint, none, [(0, 2)]), untapped: blank }
  expect again.sheet_after(sample, hinted) == hinted.with_marks([:tie(seam(0, 2))])
}

test "the eraser clears bricks and loose marks, but not a neighbor's joint" {
  var sheet = sheet_with(sample, "Aa...Bb")
  for mark in [Mark.tie(seam(0, 3)), :joint(seam(0, 4)), :paint(square(0, 2), 1)] {
    sheet.add(mark)
  }

  expect stroke(:erase, none, [(0, 2), (0, 5)]).sheet_after(sample, sheet)
    == sheet_with(sample, "Aa")
}

// The page passes over a sheet that doesn't fit, so one bad stroke would wipe the player's wall.
test "any strokes leave a sheet that fits its puzzle" (seed: u32) {
  var rng = random.new(seed), sheet = copy blank
  for _ in 0..40 {
    spots = List.filled_by(1 + rng.below(3), _ => {
      (row, column) = (rng.below(4) - 1, rng.below(9) - 1)
      Spot { square: square(row, column), seam: seam(row, column + rng.below(2)) }
    })

    if not sample.plan.is_wall(spots[0].square.row, spots[0].square.column) { continue }
    slip: Int? = if rng.chance(0.7) { rng.below(2) } else { none }
    made = Stroke {
      tool: Tool.all[rng.below(Tool.all.size)],
      slip,
      first: spots[0],
      rest: spots[1..],
    }

    sheet = made.sheet_after(sample, sheet)
    expect sheet.fits(sample)
  }
}
