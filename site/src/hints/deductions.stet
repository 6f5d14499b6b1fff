// A deduction asks a question that some brick has to answer, and settles whatever all of the
// possible answers agree on.
import ../wall/puzzle { Plan, Puzzle }
import ../wall/shapes { Brick, Square }
import ../wall/sheet { Mark, Sheet, marks_for }
import ./survey { Survey }

pub type Question = what_covers(Square) | where_goes(parcel: Int, length: Int)

// `marks` has just those that aren't on the sheet yet.
pub data Deduction { question: Question, answers: List<Brick>, marks: List<Mark> }

// Whether a wall that has this brick in it must bear the mark.
pub fn implies(plan: Plan, brick: Brick, mark: Mark) -> Bool {
  span = brick.span
  match mark {
    :joint(seam) => plan.is_inner(seam) and (seam == span.left() or seam == span.right())
    :tie(seam) => seam.row == span.row and span.start < seam.column < span.end
    :paint(square, parcel) => span.covers(square) and parcel == brick.parcel
  }
}

pub fn agreed_marks(plan: Plan, answers: [Brick]) -> List<Mark> {
  claim every mark in result {
    every answer in answers { implies(plan, answer, mark) }
  }

  first = answers.first() else return []
  marks_for(plan, first).filter(mark => answers.all(answer => implies(plan, answer, mark)))
}

fn open_questions(survey: Survey) -> List<Question> {
  var questions = List<Question>()
  for run in survey.open_runs() {
    for square in run.squares() { questions.push(:what_covers(square)) }
  }

  for parcel in 0..survey.puzzle.slips.size {
    for length in Set.of(survey.leftovers(parcel)) { questions.push(:where_goes(parcel, length)) }
  }

  questions
}

fn answers_to(survey: Survey, question: Question) -> List<Brick> {
  match question {
    :what_covers(square) => survey.possible.filter(brick => brick.span.covers(square))
    :where_goes(parcel, length) => {
      stamp = survey.puzzle.slips[parcel].stamp
      survey.possible.filter(brick => {
        brick.parcel == parcel and brick.span.length() == length and not brick.span.covers(stamp)
      })
    }
  }
}

pub fn deduce(survey: Survey) -> List<Deduction> {
  var found = List<Deduction>()
  for question in open_questions(survey) {
    answers = answers_to(survey, question)
    marks = agreed_marks(survey.puzzle.plan, answers).filter(mark => not survey.sheet.has(mark))
    if not marks.is_empty() { found.push(Deduction { question, answers, marks }) }
  }

  found
}

// Makes deductions until there are none left, which may be before the wall is finished.
pub fn reason_out(puzzle: Puzzle) -> Sheet {
  var sheet = Sheet(puzzle)
  loop {
    marks = deduce(Survey(puzzle, sheet)).flat_map(deduction => deduction.marks)
    if marks.is_empty() { return sheet }
    for mark in marks { sheet.add(mark) }
  }
}
