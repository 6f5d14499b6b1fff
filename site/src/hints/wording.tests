import ../wall/puzzle { Puzzle }
import ../wall/samples { seam, sheet_with, span, square }
import ./deductions { Question, deduce }
import ./hint { find_hint }
import ./reasons { Reason, dismissals }
import ./survey { Survey }

// The whole of a hint's answer to a question, once the bricks in `laid` are on the wall.
fn told(puzzle: Puzzle, laid: Str, asked: Question) -> List<Text> {
  told_from(Survey(puzzle, sheet_with(puzzle, laid)), asked)
}

fn told_from(survey: Survey, asked: Question) -> List<Text> {
  deduction = deduce(survey).first_where(it => it.question == asked) else panic("it has an answer")
  hint = Hint { survey, deduction, dismissals: dismissals(survey, deduction) }
  var lines: List<Text> = [question(hint), setting(hint)]
  lines.append(hint.dismissals.map(dismissal => objection(hint, dismissal)))
  if source(hint) is some(line) { lines.push(line) }
  lines + [conclusion(hint)]
}

const shed = Puzzle("##A###\nB#####\n##o##=\n####C=", "43 32 4221")

test "a door pins a stamped brick" {
  expect told(shed, "", :what_covers(square(3, 4))) == [
    "Where can C's stamped 4 lie?",
    "It has 5 squares of room, between a wall end and a door.",
    "So it's this 4, from parcel C.",
  ]
}

test "a brick that could slide still rules out a joint" {
  expect told(shed, "", :what_covers(square(0, 2)))[2]
    == "That leaves 3 ways to lay it. Whichever it is, it rules out 1 joint and it gives A 1 more square."
}

test "leftover lengths and reach settle a square" {
  expect told(shed, "\nBbb\n\nCCccc", :what_covers(square(2, 4))) == [
    "Which brick covers the ringed square?",
    "It has 2 squares of room, between a window and a door.",
    "No slip has a 1 to spare.",
    "B and C have a 2 to spare, but only C can reach here.",
    "So it's this 2, from parcel C.",
  ]
}

test "a joint in the next row moves a leftover along" {
  expect told(Puzzle("A###\n####", "1331"), "AAaa", :where_goes(0, 3)) == [
    "Where can A's spare 3 go?",
    "It has to fit in the room that's left, touch another brick from its parcel, and keep off the other colors.",
    "It would put a joint directly below another.",
    "So it's this 3, from parcel A.",
  ]
}

test "a parcel that's known from paint in one place, and from the slips in another, has both reasons" {
  expect told(Puzzle("#A#\n##B", "21 3"), "", :what_covers(square(0, 0)))[3]
    == "Only A has a 1 to spare. Any other brick would cover a square that's already A's."
}

test "a question about a painted square names its parcel" {
  survey = Survey(shed, sheet_with(shed, "\nBbb\n\nCCccc").with_marks([:paint(square(2, 4), 2)]))
  expect told_from(survey, :what_covers(square(2, 4)))[0]
    == "Which of C's bricks covers the ringed square?"
}

// The words against a 2 that starts in the second row.
fn said_of_a_2(reason: Reason) -> Text {
  blank = sheet_with(shed, "")
  hint = find_hint(shed, blank, blank) else panic("there's a hint")
  objection(hint, Dismissal { span: span(1, 1, 3), reason })
}

test said_of_a_2 {
  :flawed(:no_room)                        => "It wouldn't fit on the wall."
  :flawed(:crosses(seam(1, 2)))            => "It would cross a joint."
  :flawed(:wrong_for_stamp(1))             => "It would cover B's stamp, which belongs on a 3."
  :flawed(:stacks(seam(1, 3), seam(0, 3))) => "It would put a joint directly below another."
  :flawed(:stacks(seam(1, 3), seam(2, 3))) => "It would put a joint directly above another."
  :flawed(:ends_at_tie(seam(1, 3)))        => "It would end where a joint is already ruled out."
  :mixes(0, 2)                             => "It would cover squares of both A and C."
  :owner_has_none(1)                       => "It would be B's, and that slip has no 2 to spare."
  :owner_cannot_reach(2)                   => "C's other bricks couldn't link it to C's stamp."
  :nobody_has_one                          => "No slip has a 2 to spare."
  :nobody_can_reach([1])                   => "Only B has a 2 to spare, and its patch can't reach there."
  :nobody_can_reach([0, 1, 2])             => "Only A, B and C have a 2 to spare, and their patches can't reach there."
}

test "a place that two parcels could fill is only one way to lay the brick" {
  lines = told(Puzzle("A##B\n####\no##o", "23 23"), "", :what_covers(square(1, 1)))
  expect lines.last() == "That leaves 2 ways to lay it. Whichever it is, it rules out 1 joint."
}
