// Shows that a span is only dismissed if no chain leads to it.
part of reasons

spec fn is_asked_about(survey: Survey, question: Question, span: Span) -> Bool {
  is_in_an_open_run(survey, span) and every parcel: Int {
    if question.asker() is none or question.asker() == parcel {
      question.asks_for(survey.puzzle, Brick { span, parcel })
    }
  }
}

spec fn has_loose_reach(survey: Survey, parcel: Int, spans: [Span]) -> Bool {
  every path: Path {
    if has_room_for_chain(survey, parcel, path) { spans.has(path.end()) }
  }
}

proof fn what_is_left_out_cannot_be_reached(survey: Survey, deduction: Deduction, span: Span) {
  require deduction.follows_from(survey) and is_asked_about(survey, deduction.question, span)
  require every answer in deduction.answers { answer.span != span }
  claim is_out_of_reach(survey, span, deduction.question.asker())
}
