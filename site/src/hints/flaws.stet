// The reasons that a span can't be a brick, whichever parcel it might come from.
import ../wall/puzzle { Plan, Puzzle }
import ../wall/shapes { Seam, Span }
import ../wall/sheet { Sheet }

pub type Flaw =
  | no_room
  | crosses(joint: Seam)
  | wrong_for_stamp(parcel: Int)
  | stacks(end: Seam, joint: Seam)
  | ends_at_tie(end: Seam)

pub fn find_flaw(puzzle: Puzzle, sheet: Sheet, span: Span) -> Flaw? {
  if not puzzle.plan.has_room_for(span) { return :no_room }
  for column in (span.start + 1)..span.end {
    seam = Seam { row: span.row, column }
    if sheet.line(seam) == :joint { return :crosses(seam) }
  }

  for parcel, slip in puzzle.slips {
    if span.covers(slip.stamp) and span.length() != slip.stamped { return :wrong_for_stamp(parcel) }
  }

  flaw_at_end(puzzle.plan, sheet, span.left()) else flaw_at_end(puzzle.plan, sheet, span.right())
}

fn flaw_at_end(plan: Plan, sheet: Sheet, end: Seam) -> Flaw? {
  if not plan.is_inner(end) { return none }
  if sheet.joint_in_line_with(end) is some(joint) { return :stacks(end, joint) }
  if sheet.line(end) == :tie { :ends_at_tie(end) } else { none }
}
