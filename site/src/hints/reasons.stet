// The argument for a deduction. It goes through the other bricks that someone might try, and gives
// the reason that each one fails.
import ../wall/rules { spans_of }
import ../wall/shapes { Span, Square, longest_brick }
import ./deductions { Deduction }
import ./flaws { Flaw, find_flaw }
import ./survey { Survey }

// An `owner` is the parcel that the brick would have to come from, and `holders` are the parcels
// that have its length to spare.
pub type Reason =
  | flawed(Flaw)
  | mixes(first: Int, second: Int)
  | owner_has_none(owner: Int)
  | owner_cannot_reach(owner: Int)
  | nobody_has_one
  | nobody_can_reach(holders: List<Int>)

pub data Dismissal { span: Span, reason: Reason }

pub fn dismissals(survey: Survey, deduction: Deduction) -> List<Dismissal> {
  asker: Int? = if deduction.question is :where_goes(parcel, _) { parcel } else { none }
  tried = match deduction.question {
    :what_covers(square) => spans_over(survey, square)
    :where_goes(parcel, length) => spans_beside(survey, parcel, length)
  }

  tried
    .filter(span => not deduction.answers.any(answer => answer.span == span))
    .map(span => Dismissal { span, reason: reason_against(survey, span, asker) })
}

// The spans that take in a square and all that's tied to it, and stay inside its run.
fn spans_over(survey: Survey, square: Square) -> List<Span> {
  core = survey.sheet.tied_to(square)
  run = survey.sheet.run_at(survey.puzzle.plan, square)
  stamped = survey.puzzle.slips.first_where(slip => core.covers(slip.stamp))?.stamped
  var spans = List<Span>()
  for length in 1..=longest_brick {
    if stamped is none or stamped == length { spans.append(run.parts(length)) }
  }

  spans.filter(span => span.start <= core.start and core.end <= span.end)
}

// The spans that are free for a parcel, and next to somewhere that another of its bricks could be.
fn spans_beside(survey: Survey, parcel: Int, length: Int) -> List<Span> {
  stamp = survey.puzzle.slips[parcel].stamp
  has_twin = survey.leftovers(parcel).count(other => other == length) > 1
  anchors = spans_of(survey.laid, parcel) + spans_of(survey.possible, parcel)
    .filter(it => has_twin or it.length() != length or it.covers(stamp))
  survey.open_runs()
    .flat_map(run => run.parts(length))
    .filter(span => survey.sheet.is_free_for(span, parcel) and not span.covers(stamp))
    .filter(span => anchors.any(anchor => anchor.touches(span)))
}

// The survey has already left this span out. Reach is the last thing that it checks, so that's the
// reason if nothing else is.
fn reason_against(survey: Survey, span: Span, asker: Int?) -> Reason {
  paints = survey.sheet.paints(span)
  if paints is [first, second, ..] { return :mixes(first, second) }
  if find_flaw(survey.puzzle, survey.sheet, span) is some(flaw) { return :flawed(flaw) }
  holders = survey.holders_of(span.length())
  if (asker else paints.first()) is some(owner) {
    return if holders.has(owner) { :owner_cannot_reach(owner) } else { :owner_has_none(owner) }
  }

  if holders.is_empty() { :nobody_has_one } else { :nobody_can_reach(holders) }
}
