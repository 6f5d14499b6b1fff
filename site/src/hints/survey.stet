// Every brick that could still be part of the wall. A survey sees the slips, the plan and the
// settled marks, and is never given the answer.
import ../wall/paths { Path }
import ../wall/puzzle { Puzzle }
import ../wall/rules { spans_of }
import ../wall/shapes { Brick, Seam, Span, longest_brick }
import ../wall/sheet { Sheet, stretch_has_a_run }
import ./flaws { find_flaw, has_flaw, is_flawless }
import ./stock

part proofs/survey

// `possible` leaves out the bricks that are laid.
pub type Survey {
  pub readonly puzzle: Puzzle,
  pub readonly sheet: Sheet,
  pub readonly laid: List<Brick>,
  pub readonly possible: List<Brick>,
}
  claim @laid.all_distinct(brick => brick.span)
  claim every brick: Brick { @laid.has(brick) == @sheet.is_laid(@puzzle.plan, brick) }
  claim every brick: Brick {
    if can_reach(@puzzle, @sheet, @laid, brick) { @laid.has(brick) or @possible.has(brick) }
  }

// Whether a chain of its parcel's bricks could link this one to the stamp.
pub spec fn can_reach(puzzle: Puzzle, sheet: Sheet, laid: [Brick], brick: Brick) -> Bool {
  0 <= brick.parcel < puzzle.slips.size
    and any path: Path { links(puzzle, sheet, laid, brick, path) }
}

pub spec fn links(puzzle: Puzzle, sheet: Sheet, laid: [Brick], brick: Brick, path: Path) -> Bool {
  require 0 <= brick.parcel < puzzle.slips.size

  stock.is_chain(puzzle.slips[brick.parcel], spans_of(laid, brick.parcel), path)
    and path.end() == brick.span
    and every link in path.links {
      can_lie(puzzle, sheet, link) and sheet.is_free_for(link, brick.parcel)
    }
}

pub spec fn can_lie(puzzle: Puzzle, sheet: Sheet, span: Span) -> Bool {
  span.end - span.start <= longest_brick and is_flawless(puzzle, sheet, span)
}

pub fn Survey.new(puzzle: Puzzle, sheet: Sheet) -> Survey {
  claim result.puzzle == puzzle and result.sheet == sheet

  laid = sheet.laid_bricks(puzzle.plan)
  flawless = flawless_spans(puzzle, sheet, laid)
  var possible = List<Brick>()
  for parcel in 0..puzzle.slips.size {
    invariant every brick: Brick {
      if brick.parcel < parcel and can_reach(puzzle, sheet, laid, brick) {
        laid.has(brick) or possible.has(brick)
      }
    }

    possible.append(possible_for(puzzle, sheet, laid, flawless, parcel))
  }

  Survey { puzzle, sheet, laid, possible }
}

fn possible_for(
  puzzle: Puzzle,
  sheet: Sheet,
  laid: [Brick],
  flawless: [Span],
  parcel: Int,
) -> List<Brick> {
  proved require 0 <= parcel < puzzle.slips.size
  proved require every brick in laid { sheet.is_laid(puzzle.plan, brick) }
  proved require has_every_place(puzzle, sheet, laid, flawless)
  claim every brick: Brick {
    if brick.parcel == parcel and can_reach(puzzle, sheet, laid, brick) {
      laid.has(brick) or result.has(brick)
    }
  }

  own = spans_of(laid, parcel)
  free = flawless.filter(span => sheet.is_free_for(span, parcel))
  prove every span: Span {
    if can_lie(puzzle, sheet, span) and sheet.is_free_for(span, parcel) {
      own.has(span) or free.has(span)
    }
  } by {
    place_is_laid_or_listed(puzzle, sheet, laid, flawless, Brick { span, parcel })
  }

  reached = stock.within_reach(puzzle.slips[parcel], own, free)
  prove every brick: Brick {
    every path: Path {
      if brick.parcel == parcel and links(puzzle, sheet, laid, brick, path) {
        reached.has(brick.span)
      }
    }
  }

  reached.filter(span => not own.has(span)).map(span => Brick { span, parcel })
}

fn flawless_spans(puzzle: Puzzle, sheet: Sheet, laid: [Brick]) -> List<Span> {
  claim has_every_place(puzzle, sheet, laid, result)

  var spans = List<Span>()
  runs = sheet.runs(puzzle.plan)
  for done, run in runs {
    invariant every earlier in runs[..done] {
      every span: Span {
        if earlier.holds(span) and can_lie(puzzle, sheet, span) {
          spans.has(span) or any brick in laid { brick.span == earlier }
        }
      }
    }

    if not laid.any(brick => brick.span == run) { spans.append(flawless_parts(puzzle, sheet, run)) }
  }

  prove every span: Span {
    if can_lie(puzzle, sheet, span) {
      any run in runs { run.holds(span) }
    }
  } by {
    flawless_span_is_a_stretch(puzzle, sheet, span)
    stretch_has_a_run(sheet, puzzle.plan, runs, span)
  }

  spans
}

fn flawless_parts(puzzle: Puzzle, sheet: Sheet, run: Span) -> List<Span> {
  claim every span: Span {
    if run.holds(span) and can_lie(puzzle, sheet, span) { result.has(span) }
  }

  var spans = List<Span>()
  for start in run.start..run.end {
    for last in start..min(run.end, start + longest_brick) {
      invariant every span: Span {
        if (span.start, span.end) <= (start, last)
            and run.holds(span)
            and can_lie(puzzle, sheet, span) {
          spans.has(span)
        }
      }

      span = Span { row: run.row, start, end: last + 1 }
      if find_flaw(puzzle, sheet, span) is none { spans.push(span) }
    }
  }

  spans
}

pub spec fn Survey.is_open_run(self, run: Span) -> Bool {
  @sheet.is_run(@puzzle.plan, run) and every brick in @laid { brick.span != run }
}

// The span fits the wall, crosses no joint, and keeps off the laid bricks.
pub spec fn Survey.has_room_for(self, span: Span) -> Bool {
  @sheet.is_stretch(@puzzle.plan, span) and every brick in @laid { not brick.span.overlaps(span) }
}

pub spec fn Survey.can_spare(self, parcel: Int, length: Int) -> Bool {
  0 <= parcel < @puzzle.slips.size
    and 1 <= length <= longest_brick
    and stock.spares_left(@puzzle.slips[parcel], spans_of(@laid, parcel), length) > 0
}

pub fn Survey.open_runs(self) -> List<Span> {
  claim every run: Span { result.has(run) == @is_open_run(run) }
  claim every span: Span {
    if @has_room_for(span) {
      any run in result { run.holds(span) }
    }
  }

  runs = @sheet.runs(@puzzle.plan)
  prove every span: Span {
    if @sheet.is_stretch(@puzzle.plan, span) {
      any run in runs { run.holds(span) }
    }
  } by {
    stretch_has_a_run(@sheet, @puzzle.plan, runs, span)
  }

  runs.filter(run => not @laid.any(brick => brick.span == run))
}

// The parcels that have a brick of this length to spare.
pub fn Survey.holders_of(self, length: Int) -> List<Int> {
  claim every parcel: Int { result.has(parcel) == @can_spare(parcel, length) }

  @puzzle.parcels().filter(parcel => @leftovers(parcel).has(length))
}

pub fn Survey.leftovers(self, parcel: Int) -> List<Int> {
  claim every length: Int { result.has(length) == @can_spare(parcel, length) }

  stock.leftovers(@puzzle.slips[parcel], spans_of(@laid, parcel))
}
