import random
import ../design/drafts {
  kiosk, kiosk_beyond_hints, kiosk_facade, kiosk_with_two_answers, random_draft,
}
import ../hints/search { all_walls }
import ../wall/samples { square }
import ./presents { gift_of, zoes_kiosk, zoes_words }

test is_name {
  ""              => false
  " \u{3000}"     => false
  "a"             => true
  "two\nlines"    => false
  "🧱".repeat(40) => true
  "a".repeat(41)  => false
}

test is_message {
  ""               => true
  "two\nlines"     => true
  "美".repeat(200) => true
  "a".repeat(201)  => false
}

test "only a ready draft is wrapped, and a gift of any other makes no house" {
  expect wrap(kiosk, zoes_words) == zoes_kiosk
  draft = each(kiosk_with_two_answers, kiosk_beyond_hints, kiosk.resized(8, 3), Draft(kiosk_facade))
  expect wrap(draft, zoes_words) is none and gift_of(draft, zoes_words).house() is none
}

test "words that are too long or too short are neither wrapped nor opened" {
  words = each(
    Words { ..zoes_words, name: "" },
    Words { ..zoes_words, sender: "a".repeat(41) },
    Words { ..zoes_words, message: "a".repeat(201) },
  )
  expect wrap(kiosk, words) is none and gift_of(kiosk, words).house() is none
}

test "a gift makes no house if the board wouldn't have written its slips" {
  var gift = copy zoes_kiosk
  slip = gift.slips[2]
  gift.slips[2] = each(
    Slip { ..slip, others: [1, 4] },
    Slip { ..slip, others: [4] },
    Slip { ..slip, others: [Int.max_value(), Int.min_value()] },
    Slip { ..slip, others: [4, 3, 2, 1].flat_map(it => List.filled(9, it)) },
    Slip { ..slip, stamped: 0 },
    Slip { ..slip, stamp: square(2, 5) },
    Slip { ..slip, stamp: square(Int.max_value(), Int.min_value()) },
    gift.slips[1],
  )
  expect gift.house() is none
}

test "whatever is ready makes a house, whose one answer a plain search finds to be the draft" (
  seed: u16,
) {
  var rng = random.new(seed)
  draft = random_draft(kiosk_facade.resized(7, 3 + rng.below(2)), 2 + rng.below(3), edit rng)
  house = gift_of(draft, zoes_words).house()
  expect (house is none) == (wrap(draft, zoes_words) is none)
  if house is some(opened) {
    expect all_walls(opened.puzzle).map(wall => Set.of(wall)) == [Set.of(draft.wall())]
  }
}
