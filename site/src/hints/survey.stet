// Every brick that could still be part of the wall. A survey sees the slips, the plan and the
// settled marks, and is never given the answer.
import ../wall/puzzle { Puzzle }
import ../wall/rules { spans_of }
import ../wall/shapes { Brick, Span, longest_brick }
import ../wall/sheet { Sheet }
import ./flaws { find_flaw }
import ./stock

// `possible` leaves out the bricks that are laid.
pub data Survey { puzzle: Puzzle, sheet: Sheet, laid: List<Brick>, possible: List<Brick> }

pub fn Survey.new(puzzle: Puzzle, sheet: Sheet) -> Survey {
  laid = sheet.laid_bricks(puzzle.plan)
  flawless = flawless_spans(puzzle, sheet, laid)
  var possible = List<Brick>()
  for parcel, slip in puzzle.slips {
    own = spans_of(laid, parcel)
    free = flawless.filter(span => sheet.is_free_for(span, parcel))
    for span in stock.within_reach(slip, own, free) {
      if not own.has(span) { possible.push(Brick { span, parcel }) }
    }
  }

  Survey { puzzle, sheet, laid, possible }
}

fn flawless_spans(puzzle: Puzzle, sheet: Sheet, laid: [Brick]) -> List<Span> {
  var spans = List<Span>()
  for run in sheet.runs(puzzle.plan) {
    if laid.any(brick => brick.span == run) { continue }
    for start in run.start..run.end {
      for end in (start + 1)..=min(run.end, start + longest_brick) {
        span = Span { row: run.row, start, end }
        if find_flaw(puzzle, sheet, span) is none { spans.push(span) }
      }
    }
  }

  spans
}

pub fn Survey.open_runs(self) -> List<Span> {
  @sheet.runs(@puzzle.plan).filter(run => not @laid.any(brick => brick.span == run))
}

// The parcels that have a brick of this length to spare.
pub fn Survey.holders_of(self, length: Int) -> List<Int> {
  @puzzle.parcels().filter(parcel => @leftovers(parcel).has(length))
}

pub fn Survey.leftovers(self, parcel: Int) -> List<Int> {
  stock.leftovers(@puzzle.slips[parcel], spans_of(@laid, parcel))
}
