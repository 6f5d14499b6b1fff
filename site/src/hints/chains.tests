// A plain search for the places that a parcel can reach. It tries one chain of bricks at a time,
// and shares no code with the survey, so that it can check what a hint says about reach.
import ../wall/puzzle { Plan, Puzzle, Slip }
import ../wall/samples { seam, sheet_with, span }
import ../wall/shapes { Seam, Span }
import ../wall/sheet { Sheet }

// Every span that has a brick's length and starts inside the plan, whether or not it has room.
pub fn all_spans(plan: Plan) -> List<Span> {
  var spans = List<Span>()
  for row in 0..plan.height() {
    for start in 0..plan.width() {
      for length in [1, 2, 3, 4] { spans.push(span(row, start, start + length)) }
    }
  }

  spans
}

pub fn reach_of(puzzle: Puzzle, sheet: Sheet, parcel: Int) -> Set<Span> {
  places = all_spans(puzzle.plan)
    .filter(place => fits(puzzle, sheet, place, parcel) and can_end(puzzle.plan, sheet, place))
  reach_through(places, puzzle, sheet, parcel, (a, b) => a.overlaps(b))
}

// Where a parcel could reach if its leftovers needed only to fit the wall, cross no joint, and keep
// off other colors and laid bricks. So they may even overlap each other.
pub fn loose_reach_of(puzzle: Puzzle, sheet: Sheet, parcel: Int) -> Set<Span> {
  laid = sheet.laid_bricks(puzzle.plan).map(it => it.span)
  places = all_spans(puzzle.plan)
    .filter(place => fits(puzzle, sheet, place, parcel))
    .filter(place => laid.all(it => it == place or not it.overlaps(place)))
  reach_through(places, puzzle, sheet, parcel, (a, b) => a == b)
}

fn reach_through(
  places: [Span],
  puzzle: Puzzle,
  sheet: Sheet,
  parcel: Int,
  clash: fn(Span, Span) -> Bool,
) -> Set<Span> {
  slip = puzzle.slips[parcel]
  laid = sheet.laid_bricks(puzzle.plan).filter(it => it.parcel == parcel).map(it => it.span)
  var chains = places.filter(place => place.covers(slip.stamp)).map(place => [place].list())
  var reached = Set<Span>()
  while chains.pop() is some(chain) {
    tip = chain[chain.size - 1]
    reached.add(tip)
    for next in places.filter(place => place.touches(tip)) {
      if chain.any(link => clash(link, next)) { continue }
      if is_listed(slip, Set.of(laid + chain + [next]).keys()) { chains.push(chain + [next]) }
    }
  }

  reached
}

fn is_listed(slip: Slip, spans: [Span]) -> Bool {
  lengths = spans.filter(it => not it.covers(slip.stamp)).map(it => it.length())
  lengths.all(length => lengths.count(it => it == length) <= slip.others.count(it => it == length))
}

fn fits(puzzle: Puzzle, sheet: Sheet, place: Span, parcel: Int) -> Bool {
  puzzle.plan.has_room_for(place)
    and place.inner_seams().all(seam => not sheet.has(:joint(seam)))
    and place.squares().all(square => not sheet.contradicts(:paint(square, parcel)))
    and puzzle.slips.all(slip => not place.covers(slip.stamp) or slip.stamped == place.length())
}

fn can_end(plan: Plan, sheet: Sheet, place: Span) -> Bool {
  [place.left(), place.right()].all(end => not plan.is_inner(end) or can_be_a_joint(sheet, end))
}

fn can_be_a_joint(sheet: Sheet, seam: Seam) -> Bool {
  not sheet.has(:tie(seam))
    and [seam.row - 1, seam.row + 1].all(row => not sheet.has(:joint(Seam { ..seam, row })))
}

test "a chain uses a leftover once, and not at all if it's laid somewhere else" {
  puzzle = Puzzle("A#####", "12")
  expect reach_of(puzzle, Sheet(puzzle), 0) == Set.of([span(0, 0, 1), span(0, 1, 3)])
  expect reach_of(puzzle, sheet_with(puzzle, "....Aa"), 0) == Set.of([span(0, 0, 1)])
}

test "a loose chain may end where a joint is ruled out, but may not cross one" {
  puzzle = Puzzle("A#####", "12")
  tied = Sheet(puzzle).with_marks([:tie(seam(0, 3))])
  expect reach_of(puzzle, tied, 0) == Set.of([span(0, 0, 1)])
  expect loose_reach_of(puzzle, tied, 0) == Set.of([span(0, 0, 1), span(0, 1, 3)])
  jointed = Sheet(puzzle).with_marks([:joint(seam(0, 2))])
  expect loose_reach_of(puzzle, jointed, 0) == Set.of([span(0, 0, 1)])
}
