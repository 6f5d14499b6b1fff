// Turns a press or a drag into moves.
import ../wall/puzzle { Plan, Puzzle }
import ../wall/shapes { Seam, Span, Square, longest_brick }
import ../wall/sheet { Line, Sheet }
import ./moves { Move, make_move }

pub type Tool = lay | joint | paint | erase

// A place that's pointed at. `seam` is the nearer of its square's two sides.
pub data Spot { square: Square, seam: Seam }

// `slip` is the one that was in hand when the stroke began, and `first` is on the wall. If the
// stroke before this one tapped a seam, `untapped` is the sheet from before that seam's first tap.
pub data Stroke {
  tool: Tool,
  slip: Int?,
  first: Spot,
  rest: List<Spot> = [],
  untapped: Sheet? = none,
  can_be_tap: Bool = true,
}

pub fn Stroke.last(self) -> Spot { @rest.last() else @first }

fn Stroke.is_tap(self) -> Bool {
  @can_be_tap and @rest.all(spot => spot.square == @first.square)
}

// A quick drag jumps over squares, so this fills in the ones between.
pub fn squares_along(first: Square, rest: [Square]) -> List<Square> {
  var squares: List<Square> = [first], at = first
  for next in rest {
    while at != next {
      at.row += (next.row - at.row).clamp(-1, 1)
      at.column += (next.column - at.column).clamp(-1, 1)
      squares.push_unique(at)
    }
  }

  squares
}

fn Stroke.squares(self, plan: Plan) -> List<Square> {
  squares_along(@first.square, @rest.map(spot => spot.square))
    .filter(square => plan.is_wall(square.row, square.column))
}

// The brick that a drag marks out. It stays in its first row, and stops at a gap or at full length.
pub fn dragged_span(plan: Plan, first: Square, last: Square) -> Span {
  var span = first.span()
  while span.length() < longest_brick {
    if last.column >= span.end and plan.is_inner(span.right()) {
      span.end += 1
    } else if last.column < span.start and plan.is_inner(span.left()) {
      span.start -= 1
    } else {
      break
    }
  }

  span
}

fn Stroke.span(self, plan: Plan) -> Span { dragged_span(plan, @first.square, @last().square) }

// Laying a brick over a stamp, or painting from one, picks up that stamp's slip.
pub fn Stroke.slip_after(self, puzzle: Puzzle, sheet: Sheet) -> Int? {
  match @tool {
    :lay if not @is_tap() => puzzle.stamp_on(@span(puzzle.plan)) else @slip
    :lay | :paint => puzzle.stamp_on(sheet.tied_to(@first.square)) else @slip
    :joint | :erase => @slip
  }
}

// The way to a tie is through a joint, which may lay a brick that the player never meant. So each
// tap on a seam takes the place of the one before, unless the wall has changed in some other way.
pub fn Stroke.untapped_after(self, puzzle: Puzzle, sheet: Sheet) -> Sheet? {
  if @tool != :joint { return none }
  earlier = @untapped else return sheet
  var tapped = copy earlier
  make_move(puzzle, edit tapped, :draw(@last().seam, sheet.line(@last().seam)))
  if tapped == sheet { earlier } else { sheet }
}

pub fn Stroke.sheet_after(self, puzzle: Puzzle, sheet: Sheet) -> Sheet {
  moves: List<Move> = match @tool {
    :lay if @is_tap() => @tapping(puzzle, sheet)
    :lay => [:lay(@span(puzzle.plan), @slip)]
    :joint => [:draw(@last().seam, line_after(sheet.line(@last().seam)))]
    :paint => @painting(puzzle, sheet)
    :erase => @squares(puzzle.plan).map(square => Move.erase(square))
  }

  var changed = @untapped_after(puzzle, sheet) else sheet
  for move in moves { make_move(puzzle, edit changed, move) }

  changed
}

table line_after(line: Line) -> Line {
  :open  => :joint
  :joint => :tie
  :tie   => :open
}

fn Stroke.tapping(self, puzzle: Puzzle, sheet: Sheet) -> List<Move> {
  square = @first.square
  stamp = puzzle.stamp_on(sheet.tied_to(square))
  if sheet.brick_at(puzzle.plan, square) is none {
    needs_more_room = stamp is some(parcel) and puzzle.slips[parcel].stamped > 1
    return if needs_more_room { [] } else { [:lay(square.span(), @slip)] }
  }

  if stamp is not none and stamp != @slip { return [] }
  if @slip is none or @slip == sheet.paint(square) {
    [:erase(square)]
  } else {
    [:paint(square, @slip)]
  }
}

// Tapping a square that already has the color takes it off again.
fn Stroke.painting(self, puzzle: Puzzle, sheet: Sheet) -> List<Move> {
  parcel = @slip_after(puzzle, sheet) else return []
  if @is_tap() and sheet.paint(@first.square) == parcel { return [:paint(@first.square, none)] }
  @squares(puzzle.plan).map(square => Move.paint(square, parcel))
}
