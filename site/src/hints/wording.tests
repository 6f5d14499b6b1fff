import ../wall/puzzle { Puzzle }
import ../wall/samples { sheet_with, square }
import ./deductions { Question, deduce }
import ./reasons { dismissals }
import ./survey { Survey }

// The whole of a hint's answer to a question, once the bricks in `laid` are on the wall.
fn told(puzzle: Puzzle, laid: Str, asked: Question) -> List<Text> {
  told_from(Survey(puzzle, sheet_with(puzzle, laid)), asked)
}

fn told_from(survey: Survey, asked: Question) -> List<Text> {
  deduction = deduce(survey).first_where(it => it.question == asked) else panic("it has an answer")
  hint = Hint { survey, deduction, dismissals: dismissals(survey, deduction) }
  var lines: List<Text> = [question(hint), setting(hint)]
  lines.append(hint.dismissals.map(dismissal => objection(hint, dismissal)))
  if source(hint) is some(line) { lines.push(line) }
  lines + [conclusion(hint)]
}

const shed = Puzzle("##A###\nB#####\n##o##=\n####C=", "43 32 4221")

test "a door pins a stamped brick" {
  expect told(shed, "", :what_covers(square(3, 4))) == [
    "Where can C's stamped 4 lie?",
    "It has 5 squares of room, between a wall end and a door.",
    "So it's this 4, from parcel C.",
  ]
}

test "a brick that could slide still rules out a joint" {
  expect told(shed, "", :what_covers(square(0, 2)))[2]
    == "That leaves 3 ways to lay it. Whichever it is, it rules out 1 joint and it gives A 1 more square."
}

test "leftover lengths and reach settle a square" {
  expect told(shed, "\nBbb\n\nCCccc", :what_covers(square(2, 4))) == [
    "Which brick covers the ringed square?",
    "It has 2 squares of room, between a window and a door.",
    "No slip has a 1 to spare.",
    "B and C have a 2 to spare, but only C can reach here.",
    "So it's this 2, from parcel C.",
  ]
}

test "a joint in the next row moves a leftover along" {
  expect told(Puzzle("A###\n####", "1331"), "AAaa", :where_goes(0, 3)) == [
    "Where can A's spare 3 go?",
    "It has to fit in the room that's left, touch another brick from its parcel, and keep off the other colors.",
    "It would put a joint directly below another.",
    "So it's this 3, from parcel A.",
  ]
}

test "a parcel that's known from paint in one place, and from the slips in another, has both reasons" {
  expect told(Puzzle("#A#\n##B", "21 3"), "", :what_covers(square(0, 0)))[3]
    == "Only A has a 1 to spare. Any other brick would cover a square that's already A's."
}

test "a question about a painted square names its parcel" {
  survey = Survey(shed, sheet_with(shed, "\nBbb\n\nCCccc").with_marks([:paint(square(2, 4), 2)]))
  expect told_from(survey, :what_covers(square(2, 4)))[0]
    == "Which of C's bricks covers the ringed square?"
}
