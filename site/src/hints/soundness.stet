// Proves that the reasons a hint draws from windows, joints, stamps, paint and leftover lengths
// never rule out a brick of a wall that keeps the rules. Nothing here is part of the page.
import ../wall/puzzle { Plan, Puzzle, Slip }
import ../wall/rules {
  follows_slip, has_joint, keeps_rules, leaves_no_hole, never_overlaps, spans_of, stays_on_wall,
}
import ../wall/shapes { Brick, Seam, Span, Square }
import ../wall/sheet { Mark, Sheet }
import ./deductions { implies }
import ./flaws { find_flaw }
import ./stock { count_left }

pub spec fn bears(wall: [Brick], mark: Mark) -> Bool {
  match mark {
    :joint(seam) => has_joint(wall, seam)
    :tie(seam) => not has_joint(wall, seam)
    :paint(square, parcel) => every brick in wall {
      if brick.span.covers(square) { brick.parcel == parcel }
    }
  }
}

pub spec fn is_true_of(sheet: Sheet, wall: [Brick]) -> Bool {
  (every seam: Seam {
    sheet.line(seam) == :open or (sheet.line(seam) == :joint) == has_joint(wall, seam)
  })
    and every square: Square {
      if sheet.paint(square) is some(parcel) { bears(wall, :paint(square, parcel)) }
    }
}

proof fn square_has_a_brick(plan: Plan, wall: [Brick], square: Square) {
  require leaves_no_hole(plan, wall) and plan.is_wall(square.row, square.column)
  claim any brick in wall { brick.span.covers(square) }
}

proof fn paint_is_its_parcels(sheet: Sheet, wall: [Brick], brick: Brick, square: Square) {
  require is_true_of(sheet, wall) and wall.has(brick) and brick.span.covers(square)
  claim sheet.paint(square) is none or sheet.paint(square) == brick.parcel
}

proof fn brick_ends_at_a_joint(plan: Plan, wall: [Brick], brick: Brick, end: Seam) {
  require stays_on_wall(plan, wall) and leaves_no_hole(plan, wall) and never_overlaps(wall)
  require wall.has(brick) and (end == brick.span.left() or end == brick.span.right())
  claim if plan.is_inner(end) { has_joint(wall, end) }

  if plan.is_inner(end) {
    square_has_a_brick(plan, wall, end.before())
    square_has_a_brick(plan, wall, end.after())
  }
}

proof fn stamp_is_on_its_length(puzzle: Puzzle, wall: [Brick], brick: Brick, parcel: Int) {
  require keeps_rules(puzzle, wall) and wall.has(brick) and 0 <= parcel < puzzle.slips.size

  spec slip = puzzle.slips[parcel]
  claim if brick.span.covers(slip.stamp) { brick.span.length() == slip.stamped }
}

pub proof fn true_brick_has_no_flaw(puzzle: Puzzle, sheet: Sheet, wall: [Brick], brick: Brick) {
  require keeps_rules(puzzle, wall) and is_true_of(sheet, wall) and wall.has(brick)
  claim find_flaw(puzzle, sheet, brick.span) is none

  brick_ends_at_a_joint(puzzle.plan, wall, brick, brick.span.left())

  // The prover can find this end by itself, but the argument needs both.
  brick_ends_at_a_joint(puzzle.plan, wall, brick, brick.span.right())
  prove every parcel in 0..puzzle.slips.size {
    if brick.span.covers(puzzle.slips[parcel].stamp) {
      brick.span.length() == puzzle.slips[parcel].stamped
    }
  } by {
    stamp_is_on_its_length(puzzle, wall, brick, parcel)
  }
}

pub proof fn true_brick_is_free(sheet: Sheet, wall: [Brick], brick: Brick) {
  require is_true_of(sheet, wall) and wall.has(brick)
  claim sheet.is_free_for(brick.span, brick.parcel)

  row = brick.span.row
  prove every column in brick.span.start..brick.span.end {
    if sheet.paint(Square { row, column }) is some(parcel) { parcel == brick.parcel }
  } by {
    paint_is_its_parcels(sheet, wall, brick, Square { row, column })
  }
}

// `spans` is all of a parcel, in the order that it's laid, and `next` is the brick whose turn it
// is.
pub proof fn true_brick_is_left_over(slip: Slip, spans: [Span], next: Int) {
  require every span in spans { 0 <= span.start < span.end }
  require follows_slip(slip, spans) and 0 <= next < spans.size
  require not spans[next].covers(slip.stamp)
  claim count_left(slip, spans[..next], spans[next].length()) > 0

  length = spans[next].length()
  spec listed = slip.lengths().count(it => it == length)
  prove spans.map(it => it.length()).count(it => it == length) == listed
  spec unstamped = spans.count(it => it.length() == length and not it.covers(slip.stamp))
  prove unstamped <= slip.others.count(it => it == length)
}

// With the claim on `agreed_marks`, this makes a deduction right if any one of its answers is.
pub proof fn true_brick_implies_true_marks(
  puzzle: Puzzle,
  wall: [Brick],
  brick: Brick,
  mark: Mark,
) {
  require keeps_rules(puzzle, wall) and wall.has(brick) and implies(puzzle.plan, brick, mark)
  claim bears(wall, mark)

  if mark is :joint(seam) { brick_ends_at_a_joint(puzzle.plan, wall, brick, seam) }
}
