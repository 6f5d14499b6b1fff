// Looks for stamps that would make a draft ready. It moves one stamp at a time, and keeps the move
// unless hints then lay fewer bricks.
import random { Rng }
import ../wall/shapes { Span, Square }
import ./draft { Draft }
import ./verdict { judge }

// After this many moves that don't help, the next is kept whatever it costs.
const patience = 20

pub type Progress = found(Draft) | still_looking | nothing_left

// `places` has each parcel's squares. A stamping has a position in each of those lists, and
// `unclear` has the bricks that hints can't lay with `current`.
pub type Restamping {
  pub readonly draft: Draft,
  places: List<List<Square>>,
  current: List<Int>,
  unclear: List<Span>,
  tried: Set<List<Int>>,
  setbacks: Int = 0,
  rng: Rng,
}

// This is none unless the draft's only trouble is that hints can't finish it.
pub fn Restamping.of(draft: Draft, seed: Int) -> Restamping? {
  claim if result is some(search) { search.draft == draft }

  :unclear(unclear) = judge(draft) else return none
  places = draft.parcels().map(parcel => draft.spans_of(parcel).flat_map(span => span.squares()))
  stamps = draft.stamps.values()
  current = places.map(squares => {
    squares.find_where(square => stamps.has(square)) else panic("every parcel is stamped")
  })

  Restamping { draft, places, current, unclear, tried: Set.of([current]), rng: random.new(seed) }
}

// Tries one stamping that it hasn't yet, so that a page can draw between calls.
pub fn Restamping.work(edit self) -> Progress {
  claim @draft == old @draft
  claim if result is :found(found) {
    judge(found) == :ready and found.facade == @draft.facade and found.pieces == @draft.pieces
  }

  stamping = @untried() else return :nothing_left
  @tried.add(stamping)
  stamped = @draft.with_stamps(List.filled_by(stamping.size, i => @places[i][stamping[i]]))
  unclear = match judge(stamped) {
    :ready => return :found(stamped)
    :unclear(spans) => spans
    :faulty(_) => panic("moving a stamp makes no plain fault")
  }

  is_stuck = @setbacks >= patience
  @setbacks = if is_stuck or unclear.size < @unclear.size { 0 } else { @setbacks + 1 }
  if is_stuck or unclear.size <= @unclear.size { (@current, @unclear) = (stamping, unclear) }
  :still_looking
}

fn Restamping.untried(edit self) -> List<Int>? {
  claim @draft == old @draft

  var count = 1
  for squares in @places { count *= squares.size }
  if @tried.size == count { return none }

  // The first move is to a brick that's in doubt, and any more are to anywhere.
  var stamping = copy @current
  doubted = @unclear[@rng.below(@unclear.size)]
  square = Square { row: doubted.row, column: doubted.start + @rng.below(doubted.length()) }
  for parcel, squares in @places {
    if squares.find(square) is some(position) { stamping[parcel] = position }
  }

  while @tried.has(stamping) {
    parcel = @rng.below(@places.size)
    stamping[parcel] = @rng.below(@places[parcel].size)
  }

  stamping
}
