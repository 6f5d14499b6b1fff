// Shows that a deduction which follows from a survey is right.
part of deductions

pub proof fn open_run_has_nothing_laid(survey: Survey, run: Span, brick: Brick) {
  require survey.is_open_run(run) and survey.laid.has(brick)
  claim not run.overlaps(brick.span)

  if run.overlaps(brick.span) {
    stretch_stays_in_its_run(survey.sheet, survey.puzzle.plan, run, brick.span)
    stretch_stays_in_its_run(survey.sheet, survey.puzzle.plan, brick.span, run)
  }
}

proof fn open_question_has_an_answer(survey: Survey, question: Question, wall: [Brick]) {
  require question.is_open(survey) and completes(wall, survey.puzzle, survey.sheet)
  claim any brick in wall {
    question.asks_for(survey.puzzle, brick) and not survey.laid.has(brick)
  }

  if question is :what_covers(square) {
    soundness.square_has_a_brick(survey.puzzle.plan, wall, square)
    prove every run: Span {
      every brick in survey.laid {
        if survey.is_open_run(run) { not run.overlaps(brick.span) }
      }
    } by {
      open_run_has_nothing_laid(survey, run, brick)
    }
  }

  if question is :where_goes(parcel, length) {
    (slip, spans, laid) =
      (survey.puzzle.slips[parcel], spans_of(wall, parcel), spans_of(survey.laid, parcel))
    soundness.laid_bricks_are_part_of_the_parcel(survey, wall, parcel)
    counting.leftovers_are_the_unlaid_bricks(slip, spans, laid, length)
    prove any span in spans { is_spare(slip, span, length) and not laid.has(span) }
  }
}

proof fn deduction_is_right(survey: Survey, deduction: Deduction, wall: [Brick]) {
  require deduction.follows_from(survey) and completes(wall, survey.puzzle, survey.sheet)
  claim deduction.is_right(survey, wall)

  soundness.survey_keeps_every_true_brick(survey, wall)
  open_question_has_an_answer(survey, deduction.question, wall)
  if wall.first_where(brick => deduction.answers.has(brick)) is some(brick) {
    prove every mark in deduction.marks { bears(wall, mark) } by {
      soundness.true_brick_implies_true_marks(survey.puzzle, wall, brick, mark)
    }
  }
}
