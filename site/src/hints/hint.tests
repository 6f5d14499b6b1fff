import random
import ../wall/puzzle { Plan }
import ../wall/samples { bricks_in, seam, sheet_with, span }
import ../works/packing { Packing }
import ./chains { reach_of }
import ./deductions { reason_out }
import ./search { all_walls }

fn hint_for(puzzle: Puzzle, player: Sheet) -> Hint? {
  find_hint(puzzle, settled_marks(puzzle, player, reason_out(puzzle)), player)
}

const sample = Puzzle("A###\n###B", "23 12")

test "the first hint is the plainest" {
  expect hint_for(sample, Sheet(sample))?.deduction.answers == bricks_in("Aa")
}

test "there's no hint for a finished wall" {
  expect hint_for(sample, sheet_with(sample, "AaBb\nAaaB")) is none
}

test "a wrong joint is corrected first, and isn't leaned on" {
  var player = Sheet(sample)
  player.add(:joint(seam(1, 2)))
  hint = hint_for(sample, player) else panic("there's a hint")
  expect hint.deduction.marks.has(:tie(seam(1, 2)))
  expect hint.survey.sheet == Sheet(sample)
}

fn reaches(survey: Survey, parcel: Int, tried: Span) -> Bool {
  reach_of(survey.puzzle, survey.sheet, parcel).has(tried)
}

// Checks a reason against the wall as a reader would, without the code that chose it.
fn is_true(survey: Survey, tried: Span, reason: Reason) -> Bool {
  (sheet, slips) = (survey.sheet, survey.puzzle.slips)
  spare = List.filled_by(slips.size, parcel => {
    laid = survey.laid.filter(it => it.parcel == parcel and not it.span.covers(slips[parcel].stamp))
    slips[parcel].others.count(it => it == tried.length())
      > laid.count(it => it.span.length() == tried.length())
  })

  match reason {
    :flawed(:stacks(end, joint)) => {
      [tried.left(), tried.right()].has(end)
        and survey.puzzle.plan.is_inner(end)
        and sheet.has(:joint(joint))
        and joint.column == end.column
        and (joint.row - end.row).abs() == 1
    }
    :flawed(:ends_at_tie(end)) => [tried.left(), tried.right()].has(end) and sheet.has(:tie(end))
    :flawed(:wrong_for_stamp(parcel)) =>
      tried.covers(slips[parcel].stamp) and slips[parcel].stamped != tried.length()
    :flawed(_) => false
    :mixes(a, b) =>
      a != b and [a, b].all(parcel => tried.squares().any(it => sheet.paint(it) == parcel))
    :owner_has_none(owner) =>
      not spare[owner] and tried.squares().any(it => sheet.paint(it) == owner)
    :owner_cannot_reach(owner) | :joints_bar_links(owner) =>
      spare[owner] and not reaches(survey, owner, tried)
    :nobody_has_one => not spare.has(true)
    :nobody_can_reach(holders) => holders.all(it => spare[it] and not reaches(survey, it, tried))
      and holders.size == spare.count(it => it)
  }
}

test "every reason that a hint gives is true, and dismisses no brick of any answer" (seed: u32) {
  var rng = random.new(seed)
  puzzle = Packing(Plan("#######\n#oo##o#\n#######\n###=###"), 3, edit rng).puzzle()
  walls = all_walls(puzzle)
  var sheet = Sheet(puzzle)
  while find_hint(puzzle, sheet, sheet) is some(hint) {
    for dismissal in hint.dismissals {
      expect is_true(hint.survey, dismissal.span, dismissal.reason)
      for brick in walls.flatten().filter(it => it.span == dismissal.span) {
        expect hint.deduction.question is :where_goes(parcel, _) and parcel != brick.parcel
      }
    }

    for mark in hint.deduction.marks { sheet.add(mark) }
  }

  expect sheet == reason_out(puzzle)
}
