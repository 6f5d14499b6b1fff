// The reasons that a span can't be a brick, whichever parcel it might come from.
import ../wall/puzzle { Plan, Puzzle }
import ../wall/shapes { Seam, Span }
import ../wall/sheet { Sheet }

pub type Flaw =
  | no_room
  | crosses(joint: Seam)
  | wrong_for_stamp(parcel: Int)
  | stacks(end: Seam, joint: Seam)
  | ends_at_tie(end: Seam)

pub spec fn has_flaw(puzzle: Puzzle, sheet: Sheet, span: Span, flaw: Flaw) -> Bool {
  match flaw {
    :no_room => span.end <= span.start
      or any column in span.start..span.end { not puzzle.plan.is_wall(span.row, column) }
    :crosses(joint) =>
      sheet.line(joint) == :joint and joint.row == span.row and span.start < joint.column < span.end
    :wrong_for_stamp(parcel) => 0 <= parcel < puzzle.slips.size
      and span.covers(puzzle.slips[parcel].stamp)
      and span.end - span.start != puzzle.slips[parcel].stamped
    :stacks(end, joint) => needs_joint(puzzle.plan, span, end)
      and sheet.line(joint) == :joint
      and joint.column == end.column
      and (joint.row + 1 == end.row or end.row + 1 == joint.row)
    :ends_at_tie(end) => needs_joint(puzzle.plan, span, end) and sheet.line(end) == :tie
  }
}

spec fn needs_joint(plan: Plan, span: Span, end: Seam) -> Bool {
  (end == span.left() or end == span.right()) and plan.is_inner(end)
}

pub spec fn is_flawless(puzzle: Puzzle, sheet: Sheet, span: Span) -> Bool {
  every flaw: Flaw { not has_flaw(puzzle, sheet, span, flaw) }
}

pub fn find_flaw(puzzle: Puzzle, sheet: Sheet, span: Span) -> Flaw? {
  claim if result is some(flaw) { has_flaw(puzzle, sheet, span, flaw) }
  claim if result is none { is_flawless(puzzle, sheet, span) }

  if not puzzle.plan.has_room_for(span) { return :no_room }
  for column in (span.start + 1)..span.end {
    seam = Seam { row: span.row, column }
    if sheet.line(seam) == :joint { return :crosses(seam) }
  }

  for parcel, slip in puzzle.slips {
    if span.covers(slip.stamp) and span.length() != slip.stamped { return :wrong_for_stamp(parcel) }
  }

  flaw_at_end(puzzle.plan, sheet, span.left()) else flaw_at_end(puzzle.plan, sheet, span.right())
}

fn flaw_at_end(plan: Plan, sheet: Sheet, end: Seam) -> Flaw? {
  if not plan.is_inner(end) { return none }
  if sheet.joint_in_line_with(end) is some(joint) { return :stacks(end, joint) }
  if sheet.line(end) == :tie { :ends_at_tie(end) } else { none }
}
