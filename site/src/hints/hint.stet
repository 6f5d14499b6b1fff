// Chooses the deduction that will help the player most.
import ../wall/puzzle { Puzzle }
import ../wall/shapes { Span }
import ../wall/sheet { Mark, Sheet }
import ./deductions { Deduction, deduce }
import ./reasons { Dismissal, Reason, dismissals }
import ./survey { Survey }

pub data Hint { survey: Survey, deduction: Deduction, dismissals: List<Dismissal> }

// A player's mark is settled if reasoning from the slips also arrives at it. A hint leans only on
// those, so that a slip of the trowel can't lead it astray.
pub fn settled_marks(puzzle: Puzzle, sheet: Sheet, reasoned: Sheet) -> Sheet {
  var settled = Sheet(puzzle)
  for mark in sheet.marks() {
    if reasoned.has(mark) { settled.add(mark) }
  }

  settled
}

// If some deduction corrects one of the player's marks, that comes first.
pub fn find_hint(puzzle: Puzzle, settled: Sheet, player: Sheet) -> Hint? {
  survey = Survey(puzzle, settled)
  deductions = deduce(survey)
  best = try deductions.min_by(deduction => {
    corrects = deduction.marks.any(mark => player.contradicts(mark))
    (not corrects, effort(survey, deduction) - worth(settled, deduction))
  })

  Hint { survey, deduction: best, dismissals: dismissals(survey, best) }
}

// The different places where the hint's brick could lie.
pub fn Hint.places(self) -> List<Span> { Set.of(@deduction.answers.map(it => it.span)).keys() }

// The parcel that the hint's brick comes from, if that's certain.
pub fn Hint.parcel(self) -> Int? {
  first = try @deduction.answers.first()
  if @deduction.answers.all(it => it.parcel == first.parcel) { first.parcel } else { none }
}

// Roughly how hard a person would find the argument.
pub fn effort(survey: Survey, deduction: Deduction) -> Int {
  searching = if deduction.question is :where_goes(_, _) { 4 } else { 0 }
  searching + deduction.answers.size + dismissals(survey, deduction).sum(it => weight(it.reason))
}

fn weight(reason: Reason) -> Int {
  match reason {
    :nobody_can_reach(_) => 4
    :owner_cannot_reach(_) => 3
    :nobody_has_one => 2
    else => 1
  }
}

fn worth(sheet: Sheet, deduction: Deduction) -> Int {
  if deduction.answers.size == 1 { return 12 }
  deduction.marks.map(mark => worth_of_mark(sheet, mark)).max() else 0
}

fn worth_of_mark(sheet: Sheet, mark: Mark) -> Int {
  match mark {
    :joint(_) => 9
    :paint(_, _) => 3
    // The page already shows that a joint can't go in line with another.
    :tie(seam) => if sheet.joint_in_line_with(seam) is none { 0 } else { -100 }
  }
}
