import random { Rng }
import ../design/drafts {
  kiosk, kiosk_beyond_hints, kiosk_facade, kiosk_with_two_answers, odd_draft, random_draft,
}
import ../hints/deductions { reason_out }
import ../hints/hint { find_hint, settled_marks }
import ../hints/search { all_walls }
import ../hints/wording
import ../play/moves { make_move }
import ../wall/samples { square }
import ../wall/shapes { Square }
import ../wall/sheet { Sheet }
import ./presents { anns_chapel, gift_of, zoes_kiosk, zoes_words }

test is_name {
  ""              => false
  " \u{3000}"     => false
  "a"             => true
  "two\nlines"    => false
  "🧱".repeat(40) => true
  "a".repeat(41)  => false
}

test is_message {
  ""               => true
  "two\nlines"     => true
  "美".repeat(200) => true
  "a".repeat(201)  => false
}

test "only a ready draft is wrapped, and a gift of any other makes no house" {
  expect wrap(kiosk, zoes_words) == zoes_kiosk
  draft = each(kiosk_with_two_answers, kiosk_beyond_hints, kiosk.resized(8, 3), Draft(kiosk_facade))
  expect wrap(draft, zoes_words) is none and gift_of(draft, zoes_words).house() is none
}

test "words that are too long or too short are neither wrapped nor opened" {
  words = each(
    Words { ..zoes_words, name: "" },
    Words { ..zoes_words, sender: "a".repeat(41) },
    Words { ..zoes_words, message: "a".repeat(201) },
  )
  expect wrap(kiosk, words) is none and gift_of(kiosk, words).house() is none
}

test "a gift makes no house if the board wouldn't have written its slips" {
  var gift = copy zoes_kiosk
  slip = gift.slips[2]
  gift.slips[2] = each(
    Slip { ..slip, others: [1, 4] },
    Slip { ..slip, others: [4] },
    Slip { ..slip, others: [Int.max_value(), Int.min_value()] },
    Slip { ..slip, others: [4, 3, 2, 1].flat_map(it => List.filled(9, it)) },
    Slip { ..slip, stamped: 0 },
    Slip { ..slip, stamp: square(2, 5) },
    Slip { ..slip, stamp: square(Int.max_value(), Int.min_value()) },
    gift.slips[1],
  )
  expect gift.house() is none
}

test "a gift has its model's plan and roof, and makes no house if its slips don't suit them" {
  house = anns_chapel.house() else panic("it's sound")
  expect house.puzzle == houses[7].puzzle and house.roof == :spire and house.id != "chapel"
  model = each("fire", "shed", "demolished", order_id, "")
  expect Gift { ..anns_chapel, front: :modeled(model) }.house() is none
}

test "whatever is ready makes a house, whose one answer a plain search finds to be the draft" (
  seed: u16,
) {
  var rng = random.new(seed)
  draft = random_draft(kiosk_facade.resized(7, 3 + rng.below(2)), 2 + rng.below(3), edit rng)
  house = gift_of(draft, zoes_words).house()
  expect (house is none) == (wrap(draft, zoes_words) is none)
  if house is some(opened) {
    expect all_walls(opened.puzzle).map(wall => Set.of(wall)) == [Set.of(draft.wall())]
  }
}

test "hints have words for a friend's house of any shape, and finish it even after mistakes" (
  seed: u16,
) {
  var rng = random.new(seed)
  draft = odd_draft(edit rng)
  gift = wrap(draft, zoes_words) else return
  puzzle = gift.house()?.puzzle else panic("whatever the board mails can be opened")
  var sheet = Sheet(puzzle)
  spans = [1, 2, 3].flat_map(n => sheet.runs(puzzle.plan).flat_map(run => run.parts(n)))
  for span in rng.sample(spans, min(rng.below(4), spans.size)) {
    make_move(puzzle, edit sheet, :lay(span, rng.below(puzzle.slips.size)))
  }

  reasoned = reason_out(puzzle)
  while find_hint(puzzle, settled_marks(puzzle, sheet, reasoned), sheet) is some(hint) {
    said = [wording.question(hint), wording.setting(hint), wording.conclusion(hint)]
      + hint.dismissals.map(it => wording.objection(hint, it))
      + [wording.source(hint)].filter_map(it => it)
    expect said.all(line => line.ends_with(".") or line.ends_with("?"))
    sheet = sheet.with_marks(hint.deduction.marks)
  }

  expect Set.of(sheet.laid_bricks(puzzle.plan)) == Set.of(draft.wall())
}

fn random_slips(squares: [Square], edit rng: Rng) -> List<Slip> {
  rng.sample(squares, 1 + rng.below(12)).map(stamp => {
    others = List.filled_by(rng.below(5), _ => 1 + rng.below(4)).sorted().reversed()
    Slip { stamp, stamped: 1 + rng.below(4), others }
  })
}

// Slips that contradict each other mustn't have the reasoning undo its own marks for ever.
test "reasoning about any slips comes to an end, on a wall of any size" (seed: u16) {
  var rng = random.new(seed)
  facade = Facade(4 + rng.below(9), 3 + rng.below(7), :gable)
  slips = random_slips(Draft(facade).bare_squares(), edit rng)
  house = Gift { words: zoes_words, front: :drawn(facade), slips }.house()
  expect house is none or slips.sum(slip => slip.lengths().sum()) == facade.width * facade.height
}

test "reasoning about any slips comes to an end, on any of the catalog's plans" (seed: u16) {
  var rng = random.new(seed)
  model = houses[rng.below(houses.size)]
  squares = Sheet(model.puzzle).runs(model.puzzle.plan).flat_map(run => run.squares())
  slips = random_slips(squares, edit rng)
  house = Gift { words: zoes_words, front: :modeled(model.id), slips }.house()
  expect house is none or slips.sum(slip => slip.lengths().sum()) == squares.size
}

test "slips that lead reasoning to lay more bricks than they list are refused promptly" {
  slips = [
    Slip { stamp: square(4, 3), stamped: 1, others: [3, 2, 2, 1] },
    Slip { stamp: square(1, 9), stamped: 4, others: [3] },
  ]
  facade = Facade(11, 9, :gable)
  expect Gift { words: zoes_words, front: :drawn(facade), slips }.house() is none
}
