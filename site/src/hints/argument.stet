// What it means for a hint's argument to be true, and to be whole. Nothing here is part of the
// page.
import ../wall/paths { Path }
import ../wall/rules { spans_of }
import ../wall/shapes { Brick, Span, Square, longest_brick, share_an_edge }
import ./deductions { Deduction, Question }
import ./flaws { Flaw, has_flaw, is_flawless }
import ./reasons { Dismissal }
import ./stock { is_chain, is_spare, spares_left }
import ./survey { Survey, can_reach }

// What a dismissal tells the player. `asker` is the parcel that the question names, if any.
pub spec fn is_justified(dismissal: Dismissal, survey: Survey, asker: Int?) -> Bool {
  (span, length) = (dismissal.span, dismissal.span.end - dismissal.span.start)
  match dismissal.reason {
    :flawed(flaw) => has_flaw(survey.puzzle, survey.sheet, span, flaw)
    :mixes(first, second) => first != second
      and survey.sheet.has_paint_on(span, first)
      and survey.sheet.has_paint_on(span, second)
    :owner_has_none(owner) =>
      would_own(survey, span, asker, owner) and not survey.can_spare(owner, length)
    :owner_cannot_reach(owner) => lacks_only_reach(survey, span, asker, owner)
    :joints_bar_links(owner) => lacks_only_reach(survey, span, asker, owner) and every path: Path {
      if has_room_for_chain(survey, owner, path) and path.end() == span {
        any link in path.links { cannot_end(survey, link) }
      }
    }
    :nobody_has_one => every parcel: Int { not survey.can_spare(parcel, length) }
    :nobody_can_reach(holders) => holders.size > 0
      and looks_possible(survey, span)
      and every parcel: Int {
        holders.has(parcel) == survey.can_spare(parcel, length)
          and not reaches(survey, span, parcel)
      }
  }
}

spec fn lacks_only_reach(survey: Survey, span: Span, asker: Int?, owner: Int) -> Bool {
  would_own(survey, span, asker, owner)
    and survey.can_spare(owner, span.end - span.start)
    and looks_possible(survey, span)
    and not reaches(survey, span, owner)
}

// It would stack a joint, or end where one is ruled out.
spec fn cannot_end(survey: Survey, span: Span) -> Bool {
  any flaw: Flaw {
    (flaw is :stacks(_, _) | :ends_at_tie(_)) and has_flaw(survey.puzzle, survey.sheet, span, flaw)
  }
}

// No chain ends at a flawed brick either, but it would mislead the player to blame that on reach.
spec fn looks_possible(survey: Survey, span: Span) -> Bool {
  is_flawless(survey.puzzle, survey.sheet, span) and every first: Int {
    every second: Int {
      if survey.sheet.has_paint_on(span, first) and survey.sheet.has_paint_on(span, second) {
        first == second
      }
    }
  }
}

spec fn would_own(survey: Survey, span: Span, asker: Int?, parcel: Int) -> Bool {
  asker == parcel or survey.sheet.has_paint_on(span, parcel)
}

spec fn reaches(survey: Survey, span: Span, parcel: Int) -> Bool {
  can_reach(survey.puzzle, survey.sheet, survey.laid, Brick { span, parcel })
}

pub spec fn is_out_of_reach(survey: Survey, span: Span, asker: Int?) -> Bool {
  every parcel: Int {
    if asker is none or asker == parcel { not reaches(survey, span, parcel) }
  }
}

// The places that a hint's question and setting leave open, so that its argument has to cover them.
pub spec fn is_worth_trying(survey: Survey, question: Question, span: Span) -> Bool {
  match question {
    :what_covers(square) => might_cover(survey, square, span)
    :where_goes(parcel, length) => might_take_spare(survey, parcel, length, span)
  }
}

// It has room, and covers all that's joined to the square. If that has a stamp, it has its length.
pub spec fn might_cover(survey: Survey, square: Square, span: Span) -> Bool {
  survey.sheet.is_stretch(survey.puzzle.plan, span)
    and span.end - span.start <= longest_brick
    and every joined: Span {
      if joined.covers(square) and survey.sheet.ties_all_of(joined) {
        span.holds(joined) and every slip in survey.puzzle.slips {
          if joined.covers(slip.stamp) { span.end - span.start == slip.stamped }
        }
      }
    }
}

// It fits in the room that's left and keeps off the other colors. Either there's room for a chain
// that leads to it, or it could touch another brick from its parcel.
pub spec fn might_take_spare(survey: Survey, parcel: Int, length: Int, span: Span) -> Bool {
  0 <= parcel < survey.puzzle.slips.size
    and is_spare(survey.puzzle.slips[parcel], span, length)
    and is_in_an_open_run(survey, span)
    and survey.sheet.is_free_for(span, parcel)
    and ((any path: Path {
      has_room_for_chain(survey, parcel, path) and path.end() == span
    })
      or any other: Span {
        share_an_edge(other, span) and might_be_another(survey, parcel, length, other)
      })
}

// A chain that a player might try. Its bricks may stack a joint, or end where one is ruled out.
pub spec fn has_room_for_chain(survey: Survey, parcel: Int, path: Path) -> Bool {
  0 <= parcel < survey.puzzle.slips.size
    and is_chain(survey.puzzle.slips[parcel], spans_of(survey.laid, parcel), path)
    and every link in path.links { has_room_for_link(survey, Brick { span: link, parcel }) }
}

// It's laid or has room, keeps off the other colors, and has the length of any stamp that it
// covers.
pub spec fn has_room_for_link(survey: Survey, link: Brick) -> Bool {
  length = link.span.end - link.span.start
  length <= longest_brick
    and (survey.laid.has(link) or survey.has_room_for(link.span))
    and survey.sheet.is_free_for(link.span, link.parcel)
    and (every slip in survey.puzzle.slips {
      if link.span.covers(slip.stamp) { length == slip.stamped }
    })
}

// Whether a parcel could have a brick here, besides a spare of this length.
pub spec fn might_be_another(survey: Survey, parcel: Int, length: Int, span: Span) -> Bool {
  require 0 <= parcel < survey.puzzle.slips.size

  slip = survey.puzzle.slips[parcel]
  has_twin = spares_left(slip, spans_of(survey.laid, parcel), length) > 1
  survey.laid.has(Brick { span, parcel })
    or (reaches(survey, span, parcel) and (has_twin or not is_spare(slip, span, length)))
}

pub spec fn is_in_an_open_run(survey: Survey, span: Span) -> Bool {
  any run: Span { survey.is_open_run(run) and run.holds(span) }
}

// Each place that's worth trying is either allowed or dismissed.
pub spec fn is_whole(argument: [Dismissal], survey: Survey, deduction: Deduction) -> Bool {
  every span: Span {
    if is_worth_trying(survey, deduction.question, span) {
      (any answer in deduction.answers { answer.span == span })
        or any it in argument { it.span == span }
    }
  }
}
