// Shows that `Sheet.runs` lists each run once.
part of sheet

// `runs` are different runs, and cover just the wall that comes before `next` in reading order.
spec fn Sheet.are_runs_before(self, plan: Plan, runs: [Span], next: (Int, Int)) -> Bool {
  runs.all_distinct(run => run)
    and (every run in runs { @is_run(plan, run) and (run.row, run.start) < next })
    and every square: Square {
      if (square.row, square.column) < next and plan.is_wall(square.row, square.column) {
        any run in runs { run.covers(square) }
      }
    }
}

pub proof fn stretch_stays_in_its_run(sheet: Sheet, plan: Plan, span: Span, run: Span) {
  require sheet.is_stretch(plan, span) and sheet.is_run(plan, run) and run.overlaps(span)
  claim run.start <= span.start and span.end <= run.end
}

proof fn square_has_a_run(sheet: Sheet, plan: Plan, runs: [Span], square: Square) {
  require plan.is_wall(square.row, square.column) and sheet.are_all_runs(plan, runs)
  claim any run in runs { run.covers(square) }
}

pub proof fn stretch_has_a_run(sheet: Sheet, plan: Plan, runs: [Span], span: Span) {
  require sheet.is_stretch(plan, span) and sheet.are_all_runs(plan, runs)
  claim any run in runs { run.holds(span) }

  square_has_a_run(sheet, plan, runs, span.left().after())
  prove every run in runs {
    if run.overlaps(span) { run.holds(span) }
  } by {
    stretch_stays_in_its_run(sheet, plan, span, run)
  }
}

proof fn lists_every_run(sheet: Sheet, plan: Plan, runs: [Span], span: Span) {
  require sheet.is_run(plan, span) and sheet.are_all_runs(plan, runs)
  claim runs.has(span)

  stretch_has_a_run(sheet, plan, runs, span)
}
