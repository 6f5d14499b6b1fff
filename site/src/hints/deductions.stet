// A deduction asks a question that some brick has to answer, and settles whatever all of the
// possible answers agree on.
import ../wall/puzzle { Plan, Puzzle }
import ../wall/rules { is_rebuilt, spans_of }
import ../wall/shapes { Brick, Span, Square }
import ../wall/sheet { Mark, Sheet, marks_for }
import ./counting
import ./soundness { bears, completes, has_no_long_bricks, is_the_only_answer, is_true_of, solves }
import ./stock { count_left, is_spare }
import ./survey { Survey }

part proofs/deductions

pub type Question = what_covers(Square) | where_goes(parcel: Int, length: Int)

// `marks` has just those that aren't on the sheet yet.
pub data Deduction { question: Question, answers: List<Brick>, marks: List<Mark> }

// Whether a wall that has this brick in it must bear the mark.
pub fn implies(plan: Plan, brick: Brick, mark: Mark) -> Bool {
  span = brick.span
  match mark {
    :joint(seam) => plan.is_inner(seam) and (seam == span.left() or seam == span.right())
    :tie(seam) => seam.row == span.row and span.start < seam.column < span.end
    :paint(square, parcel) => span.covers(square) and parcel == brick.parcel
  }
}

fn agreed_marks(plan: Plan, answers: [Brick]) -> List<Mark> {
  claim every mark in result {
    every answer in answers { implies(plan, answer, mark) }
  }

  first = answers.first() else return []
  marks_for(plan, first).filter(mark => answers.all(answer => implies(plan, answer, mark)))
}

// The parcel that a question names.
pub fn Question.asker(self) -> Int? {
  if self is :where_goes(parcel, _) { parcel } else { none }
}

pub spec fn Question.asks_for(self, puzzle: Puzzle, brick: Brick) -> Bool {
  match self {
    :what_covers(square) => brick.span.covers(square)
    :where_goes(parcel, length) => brick.parcel == parcel
      and 0 <= parcel < puzzle.slips.size
      and is_spare(puzzle.slips[parcel], brick.span, length)
  }
}

// A question is open if it asks for a brick that has yet to be laid.
pub spec fn Question.is_open(self, survey: Survey) -> Bool {
  match self {
    :what_covers(square) => any run: Span { survey.is_open_run(run) and run.covers(square) }
    :where_goes(parcel, length) => survey.can_spare(parcel, length)
  }
}

// It leaves out no brick that the survey allows, and its marks follow from each of its answers.
pub spec fn Deduction.follows_from(self, survey: Survey) -> Bool {
  @question.is_open(survey)
    and (every brick in survey.possible {
      if @question.asks_for(survey.puzzle, brick) { @answers.has(brick) }
    })
    and every mark in @marks {
      every answer in @answers { implies(survey.puzzle.plan, answer, mark) }
    }
}

// It rules out no brick that the wall still needs, and its marks are all true.
pub spec fn Deduction.is_right(self, survey: Survey, wall: [Brick]) -> Bool {
  (every brick in wall {
    if @question.asks_for(survey.puzzle, brick) { survey.laid.has(brick) or @answers.has(brick) }
  }) and every mark in @marks { bears(wall, mark) }
}

fn open_questions(survey: Survey) -> List<Question> {
  claim every question in result { question.is_open(survey) }

  var questions = List<Question>()
  for run in survey.open_runs() {
    for square in run.squares() { questions.push(:what_covers(square)) }
  }

  for parcel in 0..survey.puzzle.slips.size {
    for length in Set.of(survey.leftovers(parcel)) { questions.push(:where_goes(parcel, length)) }
  }

  questions
}

fn answers_to(survey: Survey, question: Question) -> List<Brick> {
  claim every brick in survey.possible {
    if question.asks_for(survey.puzzle, brick) { result.has(brick) }
  }

  match question {
    :what_covers(square) => survey.possible.filter(brick => brick.span.covers(square))
    :where_goes(parcel, length) => {
      stamp = survey.puzzle.slips[parcel].stamp
      survey.possible.filter(brick => {
        brick.parcel == parcel and brick.span.length() == length and not brick.span.covers(stamp)
      })
    }
  }
}

pub fn deduce(survey: Survey) -> List<Deduction> {
  claim every deduction in result { deduction.follows_from(survey) }
  claim every deduction in result {
    any mark in deduction.marks { not survey.sheet.has(mark) }
  }

  claim every wall: List<Brick> {
    if completes(wall, survey.puzzle, survey.sheet) {
      every deduction in result { deduction.is_right(survey, wall) }
    }
  }

  var found = List<Deduction>()
  for question in open_questions(survey) {
    invariant every deduction in found { deduction.follows_from(survey) }

    answers = answers_to(survey, question)
    marks = agreed_marks(survey.puzzle.plan, answers).filter(mark => not survey.sheet.has(mark))
    if not marks.is_empty() { found.push(Deduction { question, answers, marks }) }
  }

  prove every wall: List<Brick> {
    every deduction in found {
      if completes(wall, survey.puzzle, survey.sheet) { deduction.is_right(survey, wall) }
    }
  } by {
    deduction_is_right(survey, deduction, wall)
  }

  found
}

// Makes deductions until there are none left, which may be before the wall is finished.
pub fn reason_out(puzzle: Puzzle) -> Sheet {
  claim every wall: List<Brick> {
    if solves(wall, puzzle) { is_true_of(result, wall) }
  }

  var sheet = Sheet(puzzle)
  proof soundness.stamps_are_true(puzzle, sheet)
  loop {
    // Each round leans only on true marks, so it only adds true ones.
    invariant every wall: List<Brick> {
      if solves(wall, puzzle) { is_true_of(sheet, wall) }
    }

    if is_overdrawn(puzzle, sheet) { return sheet }
    marks = deduce(Survey(puzzle, sheet)).flat_map(deduction => deduction.marks)
    if marks.is_empty() { return sheet }

    spec before = sheet
    sheet = sheet.with_marks(marks)
    prove every wall: List<Brick> {
      if solves(wall, puzzle) { is_true_of(sheet, wall) }
    } by {
      soundness.true_marks_keep_it_true(before, marks, sheet, wall)
    }
  }
}

// Whether a parcel has a brick laid that isn't on its slip. Only slips with no answer lead to that,
// and there'd be too many chains to try through a parcel that had grown past its slip.
fn is_overdrawn(puzzle: Puzzle, sheet: Sheet) -> Bool {
  laid = sheet.laid_bricks(puzzle.plan)
  for parcel, slip in puzzle.slips {
    own = spans_of(laid, parcel)
    if own.any(span => count_left(slip, own, span.length()) < 0) { return true }
  }

  false
}

// The finished wall, if reasoning finds all of it.
pub fn reasoned_wall(puzzle: Puzzle) -> List<Brick>? {
  claim if result is some(wall) and has_no_long_bricks(puzzle) { is_the_only_answer(wall, puzzle) }

  sheet = reason_out(puzzle)
  laid = sheet.laid_bricks(puzzle.plan)
  if not is_rebuilt(puzzle, laid) { return none }
  prove every wall: List<Brick> {
    if solves(wall, puzzle) {
      every brick: Brick { wall.has(brick) == laid.has(brick) }
    }
  } by {
    soundness.finished_sheet_has_one_wall(puzzle, sheet, laid, wall)
  }

  laid
}
