import random
import ../hints/hint { find_hint }
import ../hints/search { all_walls }
import ../wall/samples { seam, span, square }
import ../wall/sheet { Sheet }
import ./draft { Piece }
import ./drafts {
  kiosk, kiosk_beyond_hints, kiosk_facade, kiosk_with, kiosk_with_two_answers, odd_draft,
  random_draft, with_bricks,
}
import ./facade { Opening }

test "the Kiosk is ready" { expect judge(kiosk) == :ready }

test "a wider Kiosk has three bare squares, and its bricks' ends aren't joints yet" {
  bare: List<Span> = [span(0, 7, 8), span(1, 7, 8), span(2, 7, 8)]
  expect judge(kiosk.resized(8, 3)) == :faulty(PlainFaults { bare })
}

test "both of two stacked joints are at fault" {
  expect judge(with_bricks(kiosk, "\n..BBb"))
    == :faulty(PlainFaults { stacked: [seam(0, 3), seam(1, 3)] })
}

test "a parcel is at fault if it's split or unstamped, and a brick if it's uncolored" {
  expect judge(with_bricks(kiosk, "\nC")) == :faulty(PlainFaults { split: [2] })
  expect judge(kiosk.without_stamp(square(2, 4))) == :faulty(PlainFaults { unstamped: [1] })
  expect judge(with_bricks(kiosk, "\nX")) == :faulty(PlainFaults { uncolored: [span(1, 0, 1)] })
}

test "a parcel may have five bricks, but not six" {
  expect judge(kiosk_with("AaaCccc\nA.Aaa.C\nAaaaA.C")) is not :faulty(_)
  expect judge(kiosk_with("AaaAaaa\nA.Aaa.C\nAaaaA.C")) == :faulty(PlainFaults { overfull: [0] })
}

test "a house that's all window has no parcel to mail" {
  glass = kiosk.with_opening(Opening { is_door: false, top: 0, left: 0, bottom: 3, right: 7 })
  expect judge(glass) == :faulty(PlainFaults { has_no_wall: true })
}

test "each kind of fault gets a sentence" {
  :faulty(faults) = judge(kiosk_with("DdDXxDE\nA.BBB.E\nBB.BB.F")) else panic("it has faults")
  expect faults.in_words() == [
    "1 square is bare.",
    "1 brick is uncolored.",
    "A joint is stacked directly above another.",
    "Parcels B and D are split. A parcel has to be one patch.",
    "Parcel B is overfull. A parcel holds 5 bricks at most.",
    "Parcels A, D and E are unstamped.",
  ]
}

test "with two answers, the bricks that could change parcels are unclear" {
  expect all_walls(kiosk_with_two_answers.puzzle()).size == 2
  expect judge(kiosk_with_two_answers) == :unclear([span(1, 0, 1), span(2, 4, 5)])
}

test "one answer isn't enough if hints can't reach it" {
  expect all_walls(kiosk_beyond_hints.puzzle()).size == 1
  expect judge(kiosk_beyond_hints) == :unclear([span(0, 0, 3), span(0, 3, 7)])
}

test "the unclear bricks are just those that a player who takes every hint is left with" (
  seed: u16,
) {
  var rng = random.new(seed)
  draft = if rng.chance(0.5) {
    odd_draft(edit rng)
  } else {
    random_draft(kiosk_facade.resized(7, 3 + rng.below(2)), 2 + rng.below(3), edit rng)
  }

  puzzle = draft.puzzle()
  var sheet = Sheet(puzzle)
  while find_hint(puzzle, sheet, sheet) is some(hint) {
    sheet = sheet.with_marks(hint.deduction.marks)
  }

  laid = sheet.laid_bricks(puzzle.plan)
  left = draft.wall().filter(brick => not laid.has(brick)).map(brick => brick.span)
  expect judge(draft) == if left.is_empty() { :ready } else { :unclear(left) }
}

test "a changed draft has no plain fault just when it keeps the rules, in small parcels" (
  seed: u16,
) {
  var rng = random.new(seed)
  var draft = random_draft(kiosk_facade, 2 + rng.below(4), edit rng)
  for _ in 0..6 {
    piece = rng.choice(draft.pieces) else panic("it has bricks")
    cut = piece.span.start + rng.below(piece.span.length())
    parcel = rng.choice(draft.parcels() + [11])
    for part in [Span { ..piece.span, end: cut }, Span { ..piece.span, start: cut }] {
      if part.length() > 0 { draft = draft.with_piece(Piece { span: part, parcel }) }
    }

    draft = draft.with_stamp(piece.span.left().after())
    puzzle = draft.puzzle()
    is_sound = is_rebuilt(puzzle, draft.wall()) and puzzle.slips.all(it => it.others.size < 5)
    expect (judge(draft) is :faulty(_)) == not is_sound
  }
}
