// The rules that a finished wall keeps. Each is stated as a spec function, and the check that the
// page runs is proved to agree with them.
import ./patches
import ./puzzle { Plan, Puzzle, Slip }
import ./shapes { Brick, Seam, Span, Square }

pub spec fn stays_on_wall(plan: Plan, bricks: [Brick]) -> Bool {
  every brick in bricks {
    brick.span.start < brick.span.end
      and every column in brick.span.start..brick.span.end { plan.is_wall(brick.span.row, column) }
  }
}

pub spec fn leaves_no_hole(plan: Plan, bricks: [Brick]) -> Bool {
  every square: Square {
    if plan.is_wall(square.row, square.column) {
      any brick in bricks { brick.span.covers(square) }
    }
  }
}

pub spec fn never_overlaps(bricks: [Brick]) -> Bool {
  every i in 0..bricks.size {
    every j in 0..i { not bricks[i].span.overlaps(bricks[j].span) }
  }
}

spec fn staggers_joints(bricks: [Brick]) -> Bool {
  every upper: Seam {
    every lower: Seam {
      if upper.column == lower.column and upper.row + 1 == lower.row {
        not (has_joint(bricks, upper) and has_joint(bricks, lower))
      }
    }
  }
}

// The parcel's bricks are just those on its slip, the stamped one is in place, and they hang
// together.
pub spec fn follows_slip(slip: Slip, spans: [Span]) -> Bool {
  is_permutation(spans.map(span => span.end - span.start), [slip.stamped] + slip.others)
    and (any span in spans { span.covers(slip.stamp) and span.length() == slip.stamped })
    and patches.hangs_together(spans)
}

pub spec fn keeps_rules(puzzle: Puzzle, bricks: [Brick]) -> Bool {
  stays_on_wall(puzzle.plan, bricks)
    and leaves_no_hole(puzzle.plan, bricks)
    and never_overlaps(bricks)
    and staggers_joints(bricks)
    and (every brick in bricks { 0 <= brick.parcel < puzzle.slips.size })
    and every parcel in 0..puzzle.slips.size {
      follows_slip(puzzle.slips[parcel], spans_of(bricks, parcel))
    }
}

// A joint is where one brick ends and another begins.
pub fn has_joint(bricks: [Brick], seam: Seam) -> Bool {
  bricks.any(brick => brick.span.right() == seam) and bricks.any(brick => brick.span.left() == seam)
}

pub fn spans_of(bricks: [Brick], parcel: Int) -> List<Span> {
  claim every span: Span { result.has(span) == bricks.has(Brick { span, parcel }) }
  claim if bricks.all_distinct(brick => brick.span) { result.all_distinct(span => span) }

  bricks.filter(brick => brick.parcel == parcel).map(brick => brick.span)
}

pub fn is_rebuilt(puzzle: Puzzle, bricks: [Brick]) -> Bool {
  claim result == keeps_rules(puzzle, bricks)

  bricks.all(brick => puzzle.plan.has_room_for(brick.span))
    and is_covered(puzzle.plan, bricks)
    and are_apart(bricks)
    and is_staggered(bricks)
    and bricks.all(brick => 0 <= brick.parcel < puzzle.slips.size)
    and are_all_delivered(puzzle.slips, bricks)
}

fn is_covered(plan: Plan, bricks: [Brick]) -> Bool {
  claim result == leaves_no_hole(plan, bricks)

  for row, tiles in plan.rows {
    for column, tile in tiles {
      square = Square { row, column }
      if tile == :wall and not bricks.any(brick => brick.span.covers(square)) { return false }
    }
  }

  true
}

fn are_apart(bricks: [Brick]) -> Bool {
  claim result == never_overlaps(bricks)

  for i, brick in bricks {
    if bricks[..i].any(other => brick.span.overlaps(other.span)) { return false }
  }

  true
}

fn is_staggered(bricks: [Brick]) -> Bool {
  claim result == staggers_joints(bricks)

  not bricks.any(brick => {
    below = Seam { row: brick.span.row + 1, column: brick.span.end }
    has_joint(bricks, brick.span.right()) and has_joint(bricks, below)
  })
}

fn are_all_delivered(slips: [Slip], bricks: [Brick]) -> Bool {
  for parcel, slip in slips {
    if not is_delivered(slip, spans_of(bricks, parcel)) { return false }
  }

  true
}

pub fn is_delivered(slip: Slip, spans: [Span]) -> Bool {
  claim result == follows_slip(slip, spans)

  spans.map(span => span.length()).sorted() == slip.lengths().sorted()
    and spans.any(span => span.covers(slip.stamp) and span.length() == slip.stamped)
    and patches.is_one_patch(spans)
}
