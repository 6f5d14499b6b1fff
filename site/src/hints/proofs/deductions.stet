// Shows that a deduction which follows from a survey is right.
part of deductions

proof fn open_question_has_an_answer(survey: Survey, question: Question, wall: [Brick]) {
  require question.is_open(survey) and completes(wall, survey.puzzle, survey.sheet)
  claim any brick in wall {
    question.asks_for(survey.puzzle, brick) and not survey.laid.has(brick)
  }

  // The wall has no hole, and no brick in an open run is laid.
  if question is :what_covers(square) {
    soundness.square_has_a_brick(survey.puzzle.plan, wall, square)
  }

  if question is :where_goes(parcel, length) {
    (slip, spans, laid) =
      (survey.puzzle.slips[parcel], spans_of(wall, parcel), spans_of(survey.laid, parcel))
    soundness.laid_bricks_are_part_of_the_parcel(survey, wall, parcel)
    counting.leftovers_are_the_unlaid_bricks(slip, spans, laid, length)
    prove any span in spans { is_spare(slip, span, length) and not laid.has(span) }
  }
}

proof fn deduction_is_right(survey: Survey, deduction: Deduction, wall: [Brick]) {
  require deduction.follows_from(survey) and completes(wall, survey.puzzle, survey.sheet)
  claim deduction.is_right(survey, wall)

  soundness.survey_keeps_every_true_brick(survey, wall)
  open_question_has_an_answer(survey, deduction.question, wall)
  if wall.first_where(brick => deduction.answers.has(brick)) is some(brick) {
    prove every mark in deduction.marks { bears(wall, mark) } by {
      soundness.true_brick_implies_true_marks(survey.puzzle, wall, brick, mark)
    }
  }
}
