// Reads a hint as a doubter would. Each brick that could answer its question has to be one that
// the hint allows, one that it dismisses, or one that its own words exclude.
import random
import ../wall/puzzle { Plan, Puzzle, letter }
import ../wall/samples { seam, sheet_with, span }
import ../wall/shapes { Brick, Seam }
import ../wall/sheet { Sheet, marks_for }
import ../works/catalog { houses }
import ../works/packing { Packing }
import ./chains { all_spans, loose_reach_of, reach_of }
import ./deductions { deduce }
import ./hint { Hint, find_hint }
import ./wording

// `words` is all that the hint says apart from its dismissals, and `reach` has the places that each
// parcel can reach. `loose_reach` has those where the question's parcel has room for a chain.
data Reading { hint: Hint, words: Text, reach: List<Set<Span>>, loose_reach: Set<Span> }

fn reach_of_each(puzzle: Puzzle, sheet: Sheet) -> List<Set<Span>> {
  puzzle.parcels().map(parcel => reach_of(puzzle, sheet, parcel))
}

fn unexplained_bricks(hint: Hint, reach: [Set<Span>]) -> List<Brick> {
  words = "{wording.question(hint)} {wording.setting(hint)} {wording.source(hint) else ""}"
  loose_reach = match hint.deduction.question.asker() {
    some(parcel) => loose_reach_of(hint.survey.puzzle, hint.survey.sheet, parcel)
    none => Set<Span>()
  }

  reading = Reading { hint, words, reach, loose_reach }
  candidates(hint).filter(brick => not reading.accounts_for(brick))
}

fn candidates(hint: Hint) -> List<Brick> {
  puzzle = hint.survey.puzzle
  match hint.deduction.question {
    :what_covers(square) => all_spans(puzzle.plan)
      .filter(span => span.covers(square))
      .flat_map(span => puzzle.parcels().map(parcel => Brick { span, parcel }))
    :where_goes(parcel, length) => all_spans(puzzle.plan)
      .filter(span => span.length() == length and not span.covers(puzzle.slips[parcel].stamp))
      .map(span => Brick { span, parcel })
  }
}

fn Reading.accounts_for(self, brick: Brick) -> Bool {
  if @hint.places().has(brick.span) {
    owner = @hint.parcel() else return true
    return brick.parcel == owner or @excludes_parcel(brick, letter(owner))
  }

  @hint.dismissals.any(it => it.span == brick.span) or match @hint.deduction.question {
    :what_covers(square) => @excludes_cover(brick.span, square)
    :where_goes(_, _) => @excludes_place(brick)
  }
}

fn Reading.excludes_cover(self, span: Span, square: Square) -> Bool {
  (puzzle, sheet) = (@hint.survey.puzzle, @hint.survey.sheet)
  room = room_around(@hint.survey, square)
  joined = stretch(square, seam => sheet.has(:tie(seam)))
  (@words.contains("It has {room.length()} square") and not is_inside(span, room))
    or (@words.contains("must cover the {joined.length()} ") and not is_inside(joined, span))
    or puzzle.slips.any(slip => {
      @words.contains("stamped {slip.stamped} ")
        and joined.covers(slip.stamp)
        and span.length() != slip.stamped
    })
}

fn Reading.excludes_place(self, brick: Brick) -> Bool {
  (survey, span) = (@hint.survey, brick.span)
  has_room = survey.puzzle.plan.has_room_for(span)
    and is_inside(span, room_around(survey, span.left().after()))
    and not survey.laid.any(it => it.span.overlaps(span))
  is_clear = span.squares().all(it => not survey.sheet.contradicts(:paint(it, brick.parcel)))
  has_neighbor = @loose_reach.has(span) or @reach[brick.parcel].keys()
    .any(other => { other.touches(span) and can_be_another(survey, brick, other) })

  (@words.contains("fit in the room that's left") and not has_room)
    or (@words.contains("keep off the other colors") and not is_clear)
    or (@words.contains("touch another brick from its parcel") and not has_neighbor)
}

// Whether a parcel could have a brick at `other`, besides this one.
fn can_be_another(survey: Survey, brick: Brick, other: Span) -> Bool {
  other.length() != brick.span.length()
    or other.covers(survey.puzzle.slips[brick.parcel].stamp)
    or survey.laid.has(Brick { ..brick, span: other })
    or spares_like(survey, brick) > 1
}

// Whether the words say why a brick in one of the hint's places has to be from its owner.
fn Reading.excludes_parcel(self, brick: Brick, owner: Str) -> Bool {
  survey = @hint.survey
  if brick.span.squares().any(it => survey.sheet.paint(it).map(letter) == owner) {
    return @words.contains("{owner}'s")
  }

  if spares_like(survey, brick) == 0 {
    return @words.contains("a {brick.span.length()}") and @words.contains("to spare")
  }

  @words.contains("only {owner} can reach") and not @reach[brick.parcel].has(brick.span)
}

fn spares_like(survey: Survey, brick: Brick) -> Int {
  (slip, length) = (survey.puzzle.slips[brick.parcel], brick.span.length())
  slip.others.count(it => it == length) - spans_of(survey.laid, brick.parcel)
    .count(it => it.length() == length and not it.covers(slip.stamp))
}

fn room_around(survey: Survey, square: Square) -> Span {
  stretch(square, seam => survey.puzzle.plan.is_inner(seam) and not survey.sheet.has(:joint(seam)))
}

fn stretch(square: Square, passes: fn(Seam) -> Bool) -> Span {
  var span = square.span()
  while passes(span.left()) { span.start -= 1 }
  while passes(span.right()) { span.end += 1 }

  span
}

fn is_inside(inner: Span, outer: Span) -> Bool { inner.squares().all(it => outer.covers(it)) }

test "no hint in the catalog rules out a brick without saying why" {
  set_time_limit(120s)
  puzzle = houses[each(0..12)].puzzle
  var sheet = Sheet(puzzle)
  while find_hint(puzzle, sheet, sheet) is some(hint) {
    expect unexplained_bricks(hint, reach_of_each(puzzle, sheet)) == []
    sheet = sheet.with_marks(hint.deduction.marks)
  }
}

// Any deduction can become the hint, if it corrects one of the player's marks.
test "no deduction from any true marks rules out a brick without saying why" (seed: u32) {
  var rng = random.new(seed)
  plan = Plan(".#######\n#o####o#\n########\n###=####")
  packing = Packing(plan, 2 + rng.below(4), edit rng)
  puzzle = packing.puzzle()
  truth = packing.bricks().flat_map(brick => marks_for(plan, brick))
  sheet = Sheet(puzzle).with_marks(rng.sample(truth, rng.below(truth.size)))
  (survey, reach) = (Survey(puzzle, sheet), reach_of_each(puzzle, sheet))
  for deduction in deduce(survey) {
    hint = Hint { survey, deduction, dismissals: dismissals(survey, deduction) }
    expect unexplained_bricks(hint, reach) == []

    // A brick that would link a spare is blamed just when there's room for one.
    parcel = deduction.question.asker() else continue
    linked = loose_reach_of(puzzle, sheet, parcel)
    for it in hint.dismissals {
      if it.reason is :owner_cannot_reach(_) { expect not linked.has(it.span) }
      if it.reason is :joints_bar_links(_) { expect linked.has(it.span) }
    }
  }
}

fn hint_about_spare(puzzle: Puzzle, sheet: Sheet, parcel: Int, length: Int) -> Hint {
  survey = Survey(puzzle, sheet)
  deduction = deduce(survey).first_where(it => it.question == :where_goes(parcel, length))
    else panic("it has an answer")
  Hint { survey, deduction, dismissals: dismissals(survey, deduction) }
}

test "the Schoolhouse's spare 3 has another place, where it would stack a joint" {
  puzzle = houses[5].puzzle
  laid = """
    ...AaaAa...
    ...Aa.Bb...
    CccEeeBbbbB
    CDdddEe....
    C..Dd.Ee..F
    DdDdd.EeFFf
    """
  hint = hint_about_spare(puzzle, sheet_with(puzzle, laid), 5, 3)
  expect hint.places() == [span(3, 8, 11)]
  expect hint.dismissals.map(it => (it.span, wording.objection(hint, it)))
    == [(span(3, 7, 10), "It would put a joint directly below another.")]
}

test "the Hod and Trowel's spare 4 has a place that its parcel's other bricks couldn't link" {
  puzzle = houses[9].puzzle
  laid = """
    ....AaaBbCcc
    ....Dd....CC
    .........Ccc
    Eeee....Bbbb
    G..Ee..Ff..B
    GgEee..FffFf
    GEeee..FfFff
    """
  var sheet = sheet_with(puzzle, laid).with_marks([:tie(seam(2, 6))])
  for (painted, parcel) in [
    (span(0, 0, 4), 0),
    (span(1, 0, 2), 0),
    (span(2, 0, 1), 0),
    (span(2, 5, 7), 1),
  ] {
    for place in painted.squares() { sheet.add(:paint(place, parcel)) }
  }

  hint = hint_about_spare(puzzle, sheet, 0, 4)
  expect hint.places() == [span(0, 0, 4)]
  expect hint.dismissals.map(it => it.span) == [span(2, 0, 4), span(2, 1, 5), span(3, 4, 8)]
  expect wording.objection(hint, hint.dismissals[2])
    == "A's other bricks couldn't link it to A's stamp. "
      + "One of them would stack a joint, or end where a joint is ruled out."
}

test "the Folly's spare 2 has seven places that won't do" {
  puzzle = houses[11].puzzle
  laid = """
    Aaa......Bbb
    A.A......B.B
    Aaa....EeBbb
    ..Cc.DD.EeEe
    ........Eeee
    F......Ggg.E
    Fff....GgGgg
    Hh.....IiiIi
    ...Ff..IiIii
    """
  var sheet = sheet_with(puzzle, laid)
  for joint in [seam(4, 3), seam(4, 5), seam(5, 4)] { sheet.add(:joint(joint)) }
  for tie in [seam(4, 4), seam(4, 6), seam(4, 7), seam(5, 3)] { sheet.add(:tie(tie)) }

  hint = hint_about_spare(puzzle, sheet, 3, 2)
  expect hint.places() == [span(2, 5, 7)]
  expect hint.dismissals.map(it => (it.span.row, it.span.start))
    == [(2, 3), (2, 4), (4, 3), (4, 5), (4, 6), (5, 4), (5, 5)]
}
