// What a parcel has left, and how far that can reach.
import ../wall/puzzle { Slip }
import ../wall/shapes { Span, longest_brick }

// How many bricks of this length are still to be laid, apart from the stamped one.
pub fn count_left(slip: Slip, laid: [Span], length: Int) -> Int {
  used = laid.count(span => span.length() == length and not span.covers(slip.stamp))
  slip.others.count(other => other == length) - used
}

// The lengths that are still to be laid, longest first, apart from the stamped one.
pub fn leftovers(slip: Slip, laid: [Span]) -> List<Int> {
  var lengths = List<Int>()
  for length in reverse 1..=longest_brick {
    for _ in 0..count_left(slip, laid, length) { lengths.push(length) }
  }

  lengths
}

// A parcel is one patch, so a chain of its bricks leads from its stamp to each of the others. This
// finds the spans that such a chain could include, if it's made of laid bricks and of leftovers
// that go in `free` spans.
pub fn within_reach(slip: Slip, laid: [Span], free: [Span]) -> List<Span> {
  var choices = List<List<Span>>()
  for span in laid {
    if not span.covers(slip.stamp) { choices.push([span]) }
  }

  for length in leftovers(slip, laid) {
    choices.push(free.filter(span => span.length() == length and not span.covers(slip.stamp)))
  }

  var reached = List<Span>()
  extend_chain(edit reached, (laid + free).filter(span => span.covers(slip.stamp)), edit choices)
  reached
}

// `tips` has the places for the chain's last brick, and `choices` has those for each unused brick.
fn extend_chain(edit reached: List<Span>, tips: [Span], edit choices: List<List<Span>>) {
  if tips.is_empty() { return }
  for tip in tips { reached.push_unique(tip) }
  for index in 0..choices.size {
    // Two leftovers of the same length would make the same chains.
    if index > 0 and choices[index] == choices[index - 1] { continue }
    places = choices.remove(index)
    next_tips = places.filter(place => tips.any(tip => tip.touches(place)))
    extend_chain(edit reached, next_tips, edit choices)
    choices.insert(index, places)
  }
}
