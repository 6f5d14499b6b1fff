// The changes that a player can make to a sheet. A move may be a mistake, but it never marks a gap
// or repaints a stamp.
import ../hints/flaws { find_flaw }
import ../hints/stock { leftovers }
import ../wall/puzzle { Puzzle }
import ../wall/rules { is_rebuilt, spans_of }
import ../wall/shapes { Seam, Span, Square }
import ../wall/sheet { Line, Sheet, outline }

pub type Move =
  | lay(span: Span, parcel: Int?)
  | erase(Square)
  | draw(seam: Seam, line: Line)
  | paint(square: Square, parcel: Int?)

pub fn make_move(puzzle: Puzzle, edit sheet: Sheet, move: Move) {
  match move {
    :lay(span, parcel) => lay(puzzle, edit sheet, span, parcel)
    :erase(square) => erase(puzzle, edit sheet, square)
    :draw(seam, line) => draw(puzzle, edit sheet, seam, line)
    :paint(square, parcel) => {
      color(puzzle, edit sheet, sheet.tied_to(square), parcel)
      finish_brick(puzzle, edit sheet, square)
    }
  }
}

fn lay(puzzle: Puzzle, edit sheet: Sheet, span: Span, parcel: Int?) {
  for square in span.squares() {
    if is_meant(puzzle, sheet, square) { erase(puzzle, edit sheet, square) }
  }

  for mark in outline(puzzle.plan, span) { sheet.add(mark) }
  color(puzzle, edit sheet, span, parcel else sheet.paints(span).first())
}

// Clears a square and all that's tied to it, apart from a joint that the next brick needs.
fn erase(puzzle: Puzzle, edit sheet: Sheet, square: Square) {
  span = sheet.tied_to(square)
  for seam in span.inner_seams() { sheet.set_line(seam, :open) }
  for part in span.squares() { sheet.set_paint(part, puzzle.stamp_on(part.span())) }
  for (end, neighbor) in [
    (span.left(), span.left().before()),
    (span.right(), span.right().after()),
  ] {
    if puzzle.plan.is_inner(end) and not is_meant(puzzle, sheet, neighbor) {
      sheet.set_line(end, :open)
    }
  }
}

// Whether the player put a brick here. A lone square may only have been shut in by its neighbor.
fn is_meant(puzzle: Puzzle, sheet: Sheet, square: Square) -> Bool {
  span = sheet.brick_at(puzzle.plan, square) else return false
  if span.length() > 1 { return true }
  if puzzle.stamp_on(span) is some(parcel) { return puzzle.slips[parcel].stamped == 1 }
  sheet.paint(square) is not none
}

fn draw(puzzle: Puzzle, edit sheet: Sheet, seam: Seam, line: Line) {
  if not puzzle.plan.is_inner(seam) { return }
  sheet.set_line(seam, line)
  if line == :open { return }
  finish_brick(puzzle, edit sheet, seam.before())
  finish_brick(puzzle, edit sheet, seam.after())
}

// A span that has a stamp on it always takes the stamp's color.
fn color(puzzle: Puzzle, edit sheet: Sheet, span: Span, parcel: Int?) {
  for square in span.squares() {
    sheet.set_paint(square, puzzle.stamp_on(square.span()) else puzzle.stamp_on(span) else parcel)
  }
}

// Ties and paints a run that can only be one brick, so that drawing joints and coloring between
// them is all that anyone has to do.
fn finish_brick(puzzle: Puzzle, edit sheet: Sheet, square: Square) {
  run = sheet.run_at(puzzle.plan, square)
  [parcel] = sheet.paints(run) else return
  if not sheet.is_tied(run) and not must_be_one_brick(puzzle, sheet, run, parcel) { return }
  for seam in run.inner_seams() { sheet.set_line(seam, :tie) }
  color(puzzle, edit sheet, run, parcel)

  // That may have used up the leftover that kept another run in doubt.
  for other in spans_of(sheet.painted_runs(puzzle.plan), parcel) {
    if not sheet.is_tied(other) { finish_brick(puzzle, edit sheet, other.left().after()) }
  }
}

fn must_be_one_brick(puzzle: Puzzle, sheet: Sheet, run: Span, parcel: Int) -> Bool {
  slip = puzzle.slips[parcel]
  if run.covers(slip.stamp) { return run.length() == slip.stamped }
  lengths = leftovers(slip, spans_of(sheet.laid_bricks(puzzle.plan), parcel))
  sheet.owner(run) == parcel
    and lengths.has(run.length())
    and not can_fill(puzzle, sheet, run, lengths.filter(length => length < run.length()))
}

// Whether some of these bricks could lie end to end along the whole of a span.
fn can_fill(puzzle: Puzzle, sheet: Sheet, span: Span, lengths: [Int]) -> Bool {
  for index, length in lengths {
    first = Span { ..span, end: span.start + length }
    if first.end > span.end or find_flaw(puzzle, sheet, first) is not none { continue }
    rest = Span { ..span, start: first.end }
    if can_fill(puzzle, sheet, rest, lengths[..index] + lengths[index + 1..]) { return true }
  }

  span.length() == 0
}

// Joints and paint are enough to finish a wall, so this adds any ties that such a wall still lacks.
pub fn tied_off(puzzle: Puzzle, sheet: Sheet) -> Sheet {
  bricks = sheet.painted_runs(puzzle.plan)
  if not is_rebuilt(puzzle, bricks) { return sheet }
  sheet.with_marks(bricks.flat_map(brick => outline(puzzle.plan, brick.span)))
}
