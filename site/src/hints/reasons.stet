// The argument for a deduction. It goes through the other bricks that someone might try, and gives
// the reason that each one fails.
import ../wall/paths { Path }
import ../wall/rules { spans_of }
import ../wall/shapes { Brick, Span, Square, longest_brick }
import ../wall/sheet { stretch_stays_in_its_run }
import ./argument {
  has_room_for_chain, has_room_for_link, is_in_an_open_run, is_justified, is_out_of_reach, is_whole,
  is_worth_trying, might_be_another, might_cover, might_take_spare,
}
import ./deductions { Deduction, Question }
import ./flaws { Flaw, find_flaw }
import ./stock { is_spare }
import ./survey { Survey }

part proofs/reasons

// An `owner` is the parcel that the brick would have to come from, and `holders` are the parcels
// that have its length to spare.
pub type Reason =
  | flawed(Flaw)
  | mixes(first: Int, second: Int)
  | owner_has_none(owner: Int)
  | owner_cannot_reach(owner: Int)
  | joints_bar_links(owner: Int)
  | nobody_has_one
  | nobody_can_reach(holders: List<Int>)

pub data Dismissal { span: Span, reason: Reason }

pub fn dismissals(survey: Survey, deduction: Deduction) -> List<Dismissal> {
  proved require deduction.follows_from(survey)
  claim is_whole(result, survey, deduction)
  claim every it in result { is_justified(it, survey, deduction.question.asker()) }
  claim every it in result { is_out_of_reach(survey, it.span, deduction.question.asker()) }

  asker = deduction.question.asker()
  linked: List<Span> = if asker is some(parcel) { loose_reach(survey, parcel) } else { [] }
  tried = spans_to_try(survey, deduction.question, linked)
  var dismissed = List<Dismissal>()
  for done, span in tried {
    invariant every earlier in tried[..done] {
      (any answer in deduction.answers { answer.span == earlier })
        or any it in dismissed { it.span == earlier }
    }

    if deduction.answers.any(answer => answer.span == span) { continue }
    proof what_is_left_out_cannot_be_reached(survey, deduction, span)
    reason = reason_against(survey, span, asker, linked.has(span))
    dismissed.push(Dismissal { span, reason })
  }

  dismissed
}

fn spans_to_try(survey: Survey, question: Question, linked: [Span]) -> List<Span> {
  proved require question.is_open(survey)
  proved require if question.asker() is some(parcel) { has_loose_reach(survey, parcel, linked) }
  claim every span: Span {
    if is_worth_trying(survey, question, span) { result.has(span) }
  }

  claim every span in result { is_asked_about(survey, question, span) }

  match question {
    :what_covers(square) => spans_over(survey, square)
    :where_goes(parcel, length) => spans_for_spare(survey, parcel, length, linked)
  }
}

// The spans that take in a square and all that's tied to it, and stay inside its run.
fn spans_over(survey: Survey, square: Square) -> List<Span> {
  proved require Question.what_covers(square).is_open(survey)
  claim every span: Span {
    if might_cover(survey, square, span) { result.has(span) }
  }

  claim every span in result { span.covers(square) and is_in_an_open_run(survey, span) }

  core = survey.sheet.tied_to(square)
  run = survey.sheet.run_at(survey.puzzle.plan, square)
  stamped = survey.puzzle.slips.first_where(slip => core.covers(slip.stamp))?.stamped
  prove every span: Span {
    if survey.sheet.is_stretch(survey.puzzle.plan, span) and span.covers(square) { run.holds(span) }
  } by {
    stretch_stays_in_its_run(survey.sheet, survey.puzzle.plan, span, run)
  }

  prove every other: Span {
    if survey.is_open_run(other) and other.covers(square) { other == run }
  }

  var spans = List<Span>()
  for length in 1..=longest_brick {
    invariant every span: Span {
      spans.has(span)
        == (run.holds(span)
          and span.end - span.start < length
          and (stamped is none or stamped == span.end - span.start))
    }

    if stamped is none or stamped == length { spans.append(run.parts(length)) }
  }

  spans.filter(span => span.start <= core.start and core.end <= span.end)
}

// The spans that are free for a parcel, and either in its loose reach or next to somewhere that
// another of its bricks could be.
fn spans_for_spare(survey: Survey, parcel: Int, length: Int, linked: [Span]) -> List<Span> {
  proved require survey.can_spare(parcel, length) and has_loose_reach(survey, parcel, linked)
  claim every span: Span {
    if might_take_spare(survey, parcel, length, span) { result.has(span) }
  }

  claim every span in result {
    is_spare(survey.puzzle.slips[parcel], span, length) and is_in_an_open_run(survey, span)
  }

  stamp = survey.puzzle.slips[parcel].stamp
  has_twin = survey.leftovers(parcel).count(other => other == length) > 1
  anchors = spans_of(survey.laid, parcel) + spans_of(survey.possible, parcel)
    .filter(it => has_twin or it.length() != length or it.covers(stamp))
  prove every span: Span {
    if might_be_another(survey, parcel, length, span) { anchors.has(span) }
  }

  open_spans(survey, length)
    .filter(span => survey.sheet.is_free_for(span, parcel) and not span.covers(stamp))
    .filter(span => linked.has(span) or anchors.any(anchor => anchor.touches(span)))
}

// Where a parcel could reach if its bricks could stack a joint, or end where one is ruled out.
fn loose_reach(survey: Survey, parcel: Int) -> List<Span> {
  proved require 0 <= parcel < survey.puzzle.slips.size
  claim has_loose_reach(survey, parcel, result)

  (slip, laid) = (survey.puzzle.slips[parcel], spans_of(survey.laid, parcel))
  free = List
    .filled_by(longest_brick, i => i + 1)
    .flat_map(length => open_spans(survey, length))
    .filter(span => survey.sheet.is_free_for(span, parcel))
    .filter(span => not span.covers(slip.stamp) or span.length() == slip.stamped)
  prove every span: Span {
    if has_room_for_link(survey, Brick { span, parcel }) { laid.has(span) or free.has(span) }
  }

  stock.within_reach(slip, laid, free)
}

fn open_spans(survey: Survey, length: Int) -> List<Span> {
  proved require length > 0
  claim every span: Span {
    result.has(span) == (span.end - span.start == length and is_in_an_open_run(survey, span))
  }

  claim every span: Span {
    if span.end - span.start == length and survey.has_room_for(span) { result.has(span) }
  }

  survey.open_runs().flat_map(run => run.parts(length))
}

// Reach is the hardest reason to follow, so it's only given if there's no other. It's always true,
// since a caller has to prove that no chain leads to the span.
fn reason_against(survey: Survey, span: Span, asker: Int?, has_room_for_links: Bool) -> Reason {
  proved require is_out_of_reach(survey, span, asker)
  claim is_justified(Dismissal { span, reason: result }, survey, asker)

  paints = survey.sheet.paints(span)
  if paints is [first, second, ..] { return :mixes(first, second) }
  if find_flaw(survey.puzzle, survey.sheet, span) is some(flaw) { return :flawed(flaw) }
  holders = survey.holders_of(span.length())
  if (asker else paints.first()) is some(owner) {
    if not holders.has(owner) { return :owner_has_none(owner) }
    return if has_room_for_links { :joints_bar_links(owner) } else { :owner_cannot_reach(owner) }
  }

  if holders.is_empty() { :nobody_has_one } else { :nobody_can_reach(holders) }
}
