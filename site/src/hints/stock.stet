// What a parcel has left, and how far that can reach.
import ../wall/paths { Path }
import ../wall/puzzle { Slip }
import ../wall/shapes { Span, longest_brick, share_an_edge }

part proofs/stock

// A spare is any brick of a parcel but the stamped one.
pub spec fn is_spare(slip: Slip, span: Span, length: Int) -> Bool {
  span.end - span.start == length and not span.covers(slip.stamp)
}

pub spec fn spares_left(slip: Slip, laid: [Span], length: Int) -> Int {
  slip.others.count(other => other == length) - laid.count(span => is_spare(slip, span, length))
}

// How many more spares of this length it would take to lay all of `spans`.
pub spec fn spares_needed(slip: Slip, laid: [Span], spans: [Span], length: Int) -> Int {
  spans.count(span => is_spare(slip, span, length) and not laid.has(span))
}

// A chain is a path from a parcel's stamp, whose bricks are either laid or left over.
pub spec fn is_chain(slip: Slip, laid: [Span], path: Path) -> Bool {
  path.is_unbroken() and path.links[0].covers(slip.stamp) and every link in path.links[1..] {
    length = link.end - link.start
    is_left_over = 1 <= length <= longest_brick
      and spares_needed(slip, laid, path.links[1..], length) <= spares_left(slip, laid, length)
    not link.covers(slip.stamp) and (laid.has(link) or is_left_over)
  }
}

// How many bricks of this length are still to be laid, apart from the stamped one.
pub fn count_left(slip: Slip, laid: [Span], length: Int) -> Int {
  claim result == spares_left(slip, laid, length)

  used = laid.count(span => span.length() == length and not span.covers(slip.stamp))
  slip.others.count(other => other == length) - used
}

// The lengths that are still to be laid, longest first, apart from the stamped one.
pub fn leftovers(slip: Slip, laid: [Span]) -> List<Int> {
  claim every length in result { 1 <= length <= longest_brick }
  claim every length in 1..=longest_brick {
    result.count_of(length) == max(spares_left(slip, laid, length), 0)
  }

  var lengths = List<Int>()
  for length in reverse 1..=longest_brick {
    invariant every other in 1..=longest_brick {
      lengths.count_of(other)
        == if other > length { max(spares_left(slip, laid, other), 0) } else { 0 }
    }

    spec longer = lengths
    for added in 0..count_left(slip, laid, length) {
      invariant every other in 1..=longest_brick {
        lengths.count_of(other) == if other == length { added } else { longer.count_of(other) }
      }

      lengths.push(length)
    }
  }

  lengths
}

// A parcel is one patch, so a chain of its bricks leads from its stamp to each of the others. This
// finds the spans that such a chain could include, if it's made of laid bricks and of leftovers
// that go in `free` spans.
pub fn within_reach(slip: Slip, laid: [Span], free: [Span]) -> List<Span> {
  claim every path: Path {
    if is_chain(slip, laid, path) and path.stays_in(laid + free) { result.has(path.end()) }
  }

  var choices = unused_bricks(slip, laid, free), reached = List<Span>()
  prove every path: Path {
    if is_chain(slip, laid, path) and path.stays_in(laid + free) {
      leads_to(path.links[0], choices, path.end())
    }
  } by {
    chain_is_tried(slip, laid, free, choices, path)
  }

  extend_chain(edit reached, (laid + free).filter(span => span.covers(slip.stamp)), edit choices)
  reached
}

// Lists the places for each of a parcel's bricks, apart from the stamped one.
fn unused_bricks(slip: Slip, laid: [Span], free: [Span]) -> List<List<Span>> {
  claim every span in laid { span.covers(slip.stamp) or result.has([span]) }
  claim every length in 1..=longest_brick {
    result.count_of(places_for(slip, free, length)) >= spares_left(slip, laid, length)
  }

  var choices = List<List<Span>>()
  for span in laid {
    if not span.covers(slip.stamp) { choices.push([span]) }
  }

  lengths = leftovers(slip, laid)
  for done, length in lengths {
    invariant every other in 1..=longest_brick {
      choices.count_of(places_for(slip, free, other)) >= lengths[..done].count_of(other)
    }

    choices.push(free.filter(span => span.length() == length and not span.covers(slip.stamp)))
  }

  choices
}

// `tips` has the places for the chain's last brick, and `choices` has those for each unused brick.
fn extend_chain(edit reached: List<Span>, tips: [Span], edit choices: List<List<Span>>) {
  claim choices == old choices
  claim every span in old reached { reached.has(span) }
  claim every tip in tips {
    every goal: Span {
      if leads_to(tip, old choices, goal) { reached.has(goal) }
    }
  }

  if tips.is_empty() { return }
  for tip in tips { reached.push_unique(tip) }
  for index in 0..choices.size {
    invariant every tip in tips { reached.has(tip) }
    invariant every tried in 0..index { has_tried(reached, tips, old choices, tried) }

    // Two leftovers of the same length would make the same chains.
    if index > 0 and choices[index] == choices[index - 1] {
      prove choices.without(index) == choices.without(index - 1)
      continue
    }

    places = choices.remove(index)
    next_tips = places.filter(place => tips.any(tip => tip.touches(place)))
    extend_chain(edit reached, next_tips, edit choices)
    choices.insert(index, places)
  }
}
