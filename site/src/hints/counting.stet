// Proves that a slip's leftovers are just the bricks of its parcel that aren't laid yet. Nothing
// here is part of the page.
import ../wall/puzzle { Slip }
import ../wall/rules { follows_slip }
import ../wall/shapes { Span }
import ./stock { is_spare, spares_left, spares_needed }

// `spans` could be the whole of a parcel in a finished wall.
pub spec fn is_parcel(slip: Slip, spans: [Span]) -> Bool {
  (every span in spans { 0 <= span.start < span.end })
    and follows_slip(slip, spans)
    and spans.all_distinct(span => span)
    and every a in spans {
      every b in spans { a == b or not a.overlaps(b) }
    }
}

pub spec fn is_part_of(part: [Span], whole: [Span]) -> Bool {
  part.all_distinct(span => span) and every span in part { whole.has(span) }
}

pub proof fn part_counts_no_more(part: [Span], whole: [Span], wanted: fn(Span) -> Bool) {
  require is_part_of(part, whole)
  claim part.count(wanted) <= whole.count(wanted)

  pigeonhole(part.filter(wanted), span => span, whole.filter(wanted))
}

proof fn only_one_is_stamped(slip: Slip, spans: [Span], stamped: Int, length: Int) {
  require is_parcel(slip, spans) and 0 <= stamped < spans.size
  require spans[stamped].covers(slip.stamp)
    and spans[stamped].end - spans[stamped].start == slip.stamped
  claim spares_left(slip, spans, length) == 0

  permutation_count_of(spans.map(it => it.end - it.start), [slip.stamped] + slip.others, length)
  count_differs_at(
    spans,
    stamped,
    it => it.end - it.start == length,
    it => is_spare(slip, it, length),
  )
}

pub proof fn leftovers_are_the_unlaid_bricks(slip: Slip, spans: [Span], laid: [Span], length: Int) {
  require is_parcel(slip, spans) and is_part_of(laid, spans)
  claim spares_left(slip, laid, length) == spares_needed(slip, laid, spans, length)

  if spans.find_where(it => it.covers(slip.stamp) and it.end - it.start == slip.stamped)
      is some(stamped) {
    only_one_is_stamped(slip, spans, stamped, length)
  }

  done = spans.filter(it => laid.has(it))
  part_counts_no_more(laid, done, it => is_spare(slip, it, length))
  part_counts_no_more(done, laid, it => is_spare(slip, it, length))
}
