// Shows that a survey misses no place by passing over the runs that are laid.
part of survey

spec fn has_every_place(puzzle: Puzzle, sheet: Sheet, laid: [Brick], spans: [Span]) -> Bool {
  every span: Span {
    if can_lie(puzzle, sheet, span) {
      spans.has(span) or any brick in laid { brick.span.holds(span) }
    }
  }
}

proof fn flawless_span_is_a_stretch(puzzle: Puzzle, sheet: Sheet, span: Span) {
  require is_flawless(puzzle, sheet, span)
  claim sheet.is_stretch(puzzle.plan, span)

  prove not has_flaw(puzzle, sheet, span, :no_room)
  prove every column in (span.start + 1)..span.end {
    sheet.line(Seam { row: span.row, column }) != :joint
  } by {
    prove not has_flaw(puzzle, sheet, span, :crosses(Seam { row: span.row, column }))
  }
}

// A smaller part of a laid brick would end at a tie.
pub proof fn only_itself_fits_a_laid_brick(
  puzzle: Puzzle,
  sheet: Sheet,
  laid: Brick,
  brick: Brick,
) {
  require sheet.is_laid(puzzle.plan, laid) and laid.span.holds(brick.span)
  require is_flawless(puzzle, sheet, brick.span) and sheet.is_free_for(brick.span, brick.parcel)
  claim brick == laid

  prove not has_flaw(puzzle, sheet, brick.span, :ends_at_tie(brick.span.left()))
  prove not has_flaw(puzzle, sheet, brick.span, :ends_at_tie(brick.span.right()))
}

proof fn place_is_laid_or_listed(
  puzzle: Puzzle,
  sheet: Sheet,
  laid: [Brick],
  spans: [Span],
  brick: Brick,
) {
  require has_every_place(puzzle, sheet, laid, spans)
  require every other in laid { sheet.is_laid(puzzle.plan, other) }
  require can_lie(puzzle, sheet, brick.span) and sheet.is_free_for(brick.span, brick.parcel)
  claim laid.has(brick) or spans.has(brick.span)

  prove every other in laid {
    if other.span.holds(brick.span) { brick == other }
  } by {
    only_itself_fits_a_laid_brick(puzzle, sheet, other, brick)
  }
}
