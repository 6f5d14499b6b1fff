// Proves that none of a hint's reasons rules out a brick of a wall that keeps the rules, and so
// that a survey has them all. Nothing here is part of the page.
import ../wall/paths { Path, patch_has_a_path }
import ../wall/puzzle { Plan, Puzzle, Slip }
import ../wall/rules {
  follows_slip, has_joint, keeps_rules, leaves_no_hole, never_overlaps, spans_of, stays_on_wall,
}
import ../wall/shapes { Brick, Seam, Span, Square, longest_brick }
import ../wall/sheet { Mark, Sheet }
import ./counting { is_parcel, is_part_of, leftovers_are_the_unlaid_bricks, part_counts_no_more }
import ./deductions { implies }
import ./flaws { find_flaw, is_flawless }
import ./stock { count_left, is_chain, is_spare, spares_left, spares_needed }
import ./survey { Survey, can_lie, can_reach, links, only_itself_fits_a_laid_brick }

pub spec fn bears(wall: [Brick], mark: Mark) -> Bool {
  match mark {
    :joint(seam) => has_joint(wall, seam)
    :tie(seam) => not has_joint(wall, seam)
    :paint(square, parcel) => every brick in wall {
      if brick.span.covers(square) { brick.parcel == parcel }
    }
  }
}

pub spec fn is_true_of(sheet: Sheet, wall: [Brick]) -> Bool {
  (every seam: Seam {
    sheet.line(seam) == :open or (sheet.line(seam) == :joint) == has_joint(wall, seam)
  })
    and every square: Square {
      if sheet.paint(square) is some(parcel) { bears(wall, :paint(square, parcel)) }
    }
}

// Hints only try bricks up to the longest that's made.
pub spec fn has_no_long_bricks(puzzle: Puzzle) -> Bool {
  every slip in puzzle.slips {
    slip.stamped <= longest_brick and every length in slip.others { length <= longest_brick }
  }
}

pub spec fn solves(wall: [Brick], puzzle: Puzzle) -> Bool {
  has_no_long_bricks(puzzle) and keeps_rules(puzzle, wall)
}

// The wall keeps the rules, and agrees with every mark on the sheet.
pub spec fn completes(wall: [Brick], puzzle: Puzzle, sheet: Sheet) -> Bool {
  solves(wall, puzzle) and is_true_of(sheet, wall)
}

// The wall solves the puzzle, and any other that does has the same bricks.
pub spec fn is_the_only_answer(wall: [Brick], puzzle: Puzzle) -> Bool {
  solves(wall, puzzle) and every other: List<Brick> {
    if solves(other, puzzle) {
      every brick: Brick { other.has(brick) == wall.has(brick) }
    }
  }
}

pub proof fn square_has_a_brick(plan: Plan, wall: [Brick], square: Square) {
  require leaves_no_hole(plan, wall) and plan.is_wall(square.row, square.column)
  claim any brick in wall { brick.span.covers(square) }
}

proof fn paint_is_its_parcels(sheet: Sheet, wall: [Brick], brick: Brick, square: Square) {
  require is_true_of(sheet, wall) and wall.has(brick) and brick.span.covers(square)
  claim sheet.paint(square) is none or sheet.paint(square) == brick.parcel
}

proof fn brick_ends_at_a_joint(plan: Plan, wall: [Brick], brick: Brick, end: Seam) {
  require stays_on_wall(plan, wall) and leaves_no_hole(plan, wall) and never_overlaps(wall)
  require wall.has(brick) and (end == brick.span.left() or end == brick.span.right())
  claim if plan.is_inner(end) { has_joint(wall, end) }

  if plan.is_inner(end) {
    square_has_a_brick(plan, wall, end.before())
    square_has_a_brick(plan, wall, end.after())
  }
}

proof fn true_brick_has_no_flaw(puzzle: Puzzle, sheet: Sheet, wall: [Brick], brick: Brick) {
  require keeps_rules(puzzle, wall) and is_true_of(sheet, wall) and wall.has(brick)
  claim find_flaw(puzzle, sheet, brick.span) is none
  claim is_flawless(puzzle, sheet, brick.span)

  brick_ends_at_a_joint(puzzle.plan, wall, brick, brick.span.left())

  // The prover can find this end by itself, but the argument needs both.
  brick_ends_at_a_joint(puzzle.plan, wall, brick, brick.span.right())
}

proof fn true_brick_is_free(sheet: Sheet, wall: [Brick], brick: Brick) {
  require is_true_of(sheet, wall) and wall.has(brick)
  claim sheet.is_free_for(brick.span, brick.parcel)

  row = brick.span.row
  prove every column in brick.span.start..brick.span.end {
    if sheet.paint(Square { row, column }) is some(parcel) { parcel == brick.parcel }
  } by {
    paint_is_its_parcels(sheet, wall, brick, Square { row, column })
  }
}

// With the claim on `agreed_marks`, this makes a deduction right if any one of its answers is.
pub proof fn true_brick_implies_true_marks(
  puzzle: Puzzle,
  wall: [Brick],
  brick: Brick,
  mark: Mark,
) {
  require keeps_rules(puzzle, wall) and wall.has(brick) and implies(puzzle.plan, brick, mark)
  claim bears(wall, mark)

  if mark is :joint(seam) { brick_ends_at_a_joint(puzzle.plan, wall, brick, seam) }
}

proof fn true_brick_fills_a_laid_one(
  puzzle: Puzzle,
  sheet: Sheet,
  wall: [Brick],
  laid: Brick,
  brick: Brick,
) {
  require completes(wall, puzzle, sheet) and sheet.is_laid(puzzle.plan, laid)
  require wall.has(brick) and brick.span.overlaps(laid.span)
  claim brick == laid

  true_brick_has_no_flaw(puzzle, sheet, wall, brick)
  true_brick_is_free(sheet, wall, brick)
  only_itself_fits_a_laid_brick(puzzle, sheet, laid, brick)
}

proof fn laid_brick_is_true(puzzle: Puzzle, sheet: Sheet, wall: [Brick], laid: Brick) {
  require completes(wall, puzzle, sheet) and sheet.is_laid(puzzle.plan, laid)
  claim wall.has(laid)

  square = laid.span.left().after()
  if wall.first_where(brick => brick.span.covers(square)) is some(brick) {
    true_brick_fills_a_laid_one(puzzle, sheet, wall, laid, brick)
  }
}

pub proof fn laid_bricks_are_part_of_the_parcel(survey: Survey, wall: [Brick], parcel: Int) {
  require completes(wall, survey.puzzle, survey.sheet) and 0 <= parcel < survey.puzzle.slips.size
  claim is_parcel(survey.puzzle.slips[parcel], spans_of(wall, parcel))
  claim is_part_of(spans_of(survey.laid, parcel), spans_of(wall, parcel))

  prove every brick in survey.laid { wall.has(brick) } by {
    laid_brick_is_true(survey.puzzle, survey.sheet, wall, brick)
  }
}

proof fn true_brick_can_lie(puzzle: Puzzle, sheet: Sheet, wall: [Brick], brick: Brick) {
  require completes(wall, puzzle, sheet) and wall.has(brick)
  claim can_lie(puzzle, sheet, brick.span) and sheet.is_free_for(brick.span, brick.parcel)

  true_brick_has_no_flaw(puzzle, sheet, wall, brick)
  true_brick_is_free(sheet, wall, brick)
  prove spans_of(wall, brick.parcel).has(brick.span)
}

proof fn path_from_the_stamp_is_a_chain(slip: Slip, spans: [Span], laid: [Span], path: Path) {
  require is_parcel(slip, spans) and is_part_of(laid, spans)
  require every span in spans { span.end - span.start <= longest_brick }
  require path.is_unbroken() and path.stays_in(spans) and path.links[0].covers(slip.stamp)
  claim is_chain(slip, laid, path)

  rest = path.links[1..]
  prove every link in rest {
    length = link.end - link.start
    spares_needed(slip, laid, rest, length) <= spares_left(slip, laid, length)
  } by {
    leftovers_are_the_unlaid_bricks(slip, spans, laid, link.end - link.start)
    part_counts_no_more(
      rest,
      spans,
      it => is_spare(slip, it, link.end - link.start) and not laid.has(it),
    )
  }
}

// A parcel is one patch, so a path leads from its stamp to each of its bricks.
pub proof fn true_brick_is_within_reach(survey: Survey, wall: [Brick], brick: Brick) {
  require completes(wall, survey.puzzle, survey.sheet) and wall.has(brick)
  claim can_reach(survey.puzzle, survey.sheet, survey.laid, brick)

  (puzzle, sheet, parcel) = (survey.puzzle, survey.sheet, brick.parcel)
  (slip, spans) = (puzzle.slips[parcel], spans_of(wall, parcel))
  laid_bricks_are_part_of_the_parcel(survey, wall, parcel)
  prove every span in spans {
    can_lie(puzzle, sheet, span) and sheet.is_free_for(span, parcel)
  } by {
    true_brick_can_lie(puzzle, sheet, wall, Brick { span, parcel })
  }

  if spans.first_where(span => span.covers(slip.stamp)) is some(stamped) {
    patch_has_a_path(spans, stamped, brick.span)
    prove every path: Path {
      if path.joins(stamped, brick.span, spans) { links(puzzle, sheet, survey.laid, brick, path) }
    } by {
      path_from_the_stamp_is_a_chain(slip, spans, spans_of(survey.laid, parcel), path)
    }
  }
}

pub proof fn survey_keeps_every_true_brick(survey: Survey, wall: [Brick]) {
  require completes(wall, survey.puzzle, survey.sheet)
  claim every brick in wall { survey.laid.has(brick) or survey.possible.has(brick) }

  prove every brick in wall { can_reach(survey.puzzle, survey.sheet, survey.laid, brick) } by {
    true_brick_is_within_reach(survey, wall, brick)
  }
}

// A sheet that has only its stamps is true of every answer.
pub proof fn stamps_are_true(puzzle: Puzzle, sheet: Sheet) {
  require every seam: Seam { sheet.line(seam) == :open }
  require every square: Square {
    if sheet.paint(square) is some(parcel) { puzzle.slips.get(parcel)?.stamp == square }
  }

  claim every wall: List<Brick> {
    if solves(wall, puzzle) { is_true_of(sheet, wall) }
  }
}

pub proof fn true_marks_keep_it_true(before: Sheet, marks: [Mark], after: Sheet, wall: [Brick]) {
  require is_true_of(before, wall) and every mark in marks { bears(wall, mark) }
  require every mark: Mark {
    if after.has(mark) { before.has(mark) or marks.has(mark) }
  }

  claim is_true_of(after, wall)

  true_sheet_has_true_marks(before, wall)
}

pub proof fn true_sheet_has_true_marks(sheet: Sheet, wall: [Brick]) {
  claim is_true_of(sheet, wall) == every mark: Mark {
    if sheet.has(mark) { bears(wall, mark) }
  }

  if every mark: Mark {
    if sheet.has(mark) { bears(wall, mark) }
  } {
    prove every seam: Seam {
      if sheet.has(:joint(seam)) { bears(wall, :joint(seam)) }
    }

    prove every seam: Seam {
      if sheet.has(:tie(seam)) { bears(wall, :tie(seam)) }
    }
  }
}

// The laid bricks are all in the wall, and leave no room for another.
pub proof fn finished_sheet_has_one_wall(
  puzzle: Puzzle,
  sheet: Sheet,
  laid: [Brick],
  wall: [Brick],
) {
  require keeps_rules(puzzle, laid) and every brick in laid { sheet.is_laid(puzzle.plan, brick) }
  require completes(wall, puzzle, sheet)
  claim every brick: Brick { wall.has(brick) == laid.has(brick) }

  prove every brick in laid { wall.has(brick) } by {
    laid_brick_is_true(puzzle, sheet, wall, brick)
  }

  prove every brick in wall { laid.has(brick) } by {
    square_has_a_brick(puzzle.plan, laid, brick.span.left().after())
  }
}
