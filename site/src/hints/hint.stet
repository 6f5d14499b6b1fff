// Chooses the deduction that will help the player most.
import ../wall/puzzle { Puzzle }
import ../wall/shapes { Brick, Span }
import ../wall/sheet { Mark, Sheet }
import ./argument { is_justified, is_out_of_reach, is_whole }
import ./deductions { Deduction, deduce, reason_out }
import ./reasons { Dismissal, Reason, dismissals }
import ./soundness { completes, is_true_of, solves }
import ./survey { Survey }

pub data Hint { survey: Survey, deduction: Deduction, dismissals: List<Dismissal> }

// It leaves no place unexplained, and each reason that it gives is true.
spec fn Hint.is_well_argued(self) -> Bool {
  asker = @deduction.question.asker()
  is_whole(@dismissals, @survey, @deduction) and every it in @dismissals {
    is_justified(it, @survey, asker) and is_out_of_reach(@survey, it.span, asker)
  }
}

// A player's mark is settled if reasoning from the slips also arrives at it. A hint leans only on
// those, so that a slip of the trowel can't lead it astray.
pub fn settled_marks(puzzle: Puzzle, sheet: Sheet, reasoned: Sheet) -> Sheet {
  claim every wall: List<Brick> {
    if completes(wall, puzzle, reasoned) { is_true_of(result, wall) }
  }

  // A hint leans on nothing that the player can't see: only the stamps, and their own marks.
  claim every mark: Mark {
    if result.has(mark) {
      (sheet.has(mark) and reasoned.has(mark))
        or (mark is :paint(square, parcel) and puzzle.slips.get(parcel)?.stamp == square)
    }
  }

  // Check rubs out whatever isn't settled, so no mark that reasoning arrives at may be left out.
  claim every mark: Mark {
    if sheet.has(mark) and reasoned.has(mark) { result.has(mark) }
  }

  (blank, marks) = (Sheet(puzzle), sheet.marks().filter(mark => reasoned.has(mark)))
  proof soundness.stamps_are_true(puzzle, blank)
  settled = blank.with_marks(marks)
  prove every wall: List<Brick> {
    if completes(wall, puzzle, reasoned) { is_true_of(settled, wall) }
  } by {
    soundness.true_sheet_has_true_marks(reasoned, wall)
  }

  settled
}

// If some deduction corrects one of the player's marks, that comes first.
pub fn find_hint(puzzle: Puzzle, settled: Sheet, player: Sheet) -> Hint? {
  // The player's other marks help to choose the hint, but are no part of its argument.
  claim if result is some(hint) {
    hint.survey.puzzle == puzzle and hint.survey.sheet == settled
  }

  claim if result is some(hint) {
    any mark in hint.deduction.marks { not settled.has(mark) }
  }

  claim every wall: List<Brick> {
    if result is some(hint) and completes(wall, puzzle, settled) {
      hint.deduction.is_right(hint.survey, wall)
    }
  }

  claim if result is some(hint) { hint.is_well_argued() }

  survey = Survey(puzzle, settled)
  deductions = deduce(survey)
  best = try deductions.min_by(deduction => {
    corrects = deduction.marks.any(mark => player.contradicts(mark))
    (not corrects, effort(survey, deduction) - worth(settled, deduction))
  })

  Hint { survey, deduction: best, dismissals: dismissals(survey, best) }
}

// This is how the page asks for a hint. Whatever mistakes the player has made, the hint is right.
pub proof fn hint_is_right(puzzle: Puzzle, player: Sheet, wall: List<Brick>) {
  require solves(wall, puzzle)
  claim if find_hint(puzzle, settled_marks(puzzle, player, reason_out(puzzle)), player)
      is some(hint) {
    is_true_of(hint.survey.sheet, wall) and hint.deduction.is_right(hint.survey, wall)
  }
}

// A hint about one parcel's spare may dismiss a place that another parcel's brick has.
pub proof fn hint_dismisses_no_true_brick(hint: Hint, wall: [Brick], brick: Brick) {
  require hint.is_well_argued() and completes(wall, hint.survey.puzzle, hint.survey.sheet)
  require wall.has(brick) and (hint.deduction.question.asker() else brick.parcel) == brick.parcel
  claim every it in hint.dismissals { it.span != brick.span }

  soundness.true_brick_is_within_reach(hint.survey, wall, brick)
}

// The different places where the hint's brick could lie.
pub fn Hint.places(self) -> List<Span> { Set.of(@deduction.answers.map(it => it.span)).keys() }

// The parcel that the hint's brick comes from, if that's certain.
pub fn Hint.parcel(self) -> Int? {
  first = try @deduction.answers.first()
  if @deduction.answers.all(it => it.parcel == first.parcel) { first.parcel } else { none }
}

// Roughly how hard a person would find the argument.
fn effort(survey: Survey, deduction: Deduction) -> Int {
  proved require deduction.follows_from(survey)

  searching = if deduction.question is :where_goes(_, _) { 4 } else { 0 }
  searching + deduction.answers.size + dismissals(survey, deduction).sum(it => weight(it.reason))
}

fn weight(reason: Reason) -> Int {
  match reason {
    :nobody_can_reach(_) => 4
    :owner_cannot_reach(_) | :joints_bar_links(_) => 3
    :nobody_has_one => 2
    else => 1
  }
}

fn worth(sheet: Sheet, deduction: Deduction) -> Int {
  if deduction.answers.size == 1 { return 12 }
  deduction.marks.map(mark => worth_of_mark(sheet, mark)).max() else 0
}

fn worth_of_mark(sheet: Sheet, mark: Mark) -> Int {
  match mark {
    :joint(_) => 9
    :paint(_, _) => 3
    // The page already shows that a joint can't go in line with another.
    :tie(seam) => if sheet.joint_in_line_with(seam) is none { 0 } else { -100 }
  }
}
