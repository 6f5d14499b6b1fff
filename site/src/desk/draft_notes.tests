import test_tabs { becomes_true, css, open_tab, wait }
import ../design/drafts {
  hopeless_kiosk, kiosk, kiosk_beyond_hints, kiosk_with, kiosk_with_two_answers, with_bricks,
}
import ../design/facade { Opening }
import ../testing/designer {
  go_to_board, hold, marks_just, open_draft, saved_draft, slips_shown, standing,
}
import ../testing/mason { drag, tap }
import ../wall/samples { square }

with test_tabs

test "a new draft is all bare, and has no slips" {
  tab = open_tab("/")
  go_to_board(tab)
  expect standing(tab) == ["Not ready yet", "28 squares are bare."] and slips_shown(tab) == ""
}

test "the Kiosk is ready, until it's widened" {
  tab = open_draft(kiosk)
  tab.reload()
  expect slips_shown(tab) == "A41 B133 C141"
  expect standing(tab)[0] == "Ready to mail" and marks_just(tab, "bare", [])
  tab.type("Width", "8")
  expect standing(tab) == ["Not ready yet", "3 squares are bare."]
  expect marks_just(tab, "bare", [(0, 7, 8), (1, 7, 8), (2, 7, 8)])
  expect slips_shown(tab) == "A41 B133 C141" and tab.count(css(".easel .stamp")) == 3
  tab.click("Undo")
  expect standing(tab)[0] == "Ready to mail"
}

test "stacked joints are marked" {
  tab = open_draft(kiosk)
  hold(tab, "B")
  tap(tab, 1, 2)
  drag(tab, 1, 3, 4)
  expect standing(tab) == ["Not ready yet", "A joint is stacked directly above another."]
  expect tab.count(css(".undone > *, .wrong > *")) == 2 and tab.texts(css(".standing button")) == []
  expect tab.count(css(".stacked [d='M144 3v32'], .stacked [d='M144 41v32']")) == 2
}

test "a split parcel is marked" {
  tab = open_draft(kiosk)
  for button in ["Parcel C", "Paint"] { tab.click(button) }
  tap(tab, 1, 0)
  expect standing(tab) == ["Not ready yet", "Parcel C is split. A parcel has to be one patch."]
  expect marks_just(tab, "split", [(0, 3, 7), (1, 0, 1), (1, 6, 7), (2, 6, 7)])
  expect tab.texts(css(".standing button")) == []
}

test "an uncolored brick, an unstamped parcel and an overfull one are marked" {
  expect marks_just(open_draft(with_bricks(kiosk, "\nX")), "uncolored", [(1, 0, 1)])
  tab = open_draft(kiosk.without_stamp(square(2, 4)))
  expect marks_just(tab, "unstamped", [(0, 0, 3), (1, 2, 5), (2, 4, 5)])
  expect tab.texts(css("#contents-1")) == ["Unstamped 3, 3, 1"]
  expect tab.texts(css(".slip .stamp")) == ["A4", "C1"]
  overfull = [(0, 0, 3), (0, 3, 7), (1, 0, 1), (1, 2, 5), (2, 0, 4), (2, 4, 5)]
  expect marks_just(open_draft(kiosk_with("AaaAaaa\nA.Aaa.C\nAaaaA.C")), "overfull", overfull)
}

test "with no plain fault, just the bricks that hints can't lay are marked" {
  tab = open_draft(kiosk)
  tab.click("Stamp")
  tap(tab, 1, 3)
  expect slips_shown(tab) == "A41 B331 C141"
  expect standing(tab) == [
    "Hints can't finish it",
    "They can't lay the 2 marked bricks.",
    "Other stamps may be all that it needs.",
  ]
  expect marks_just(tab, "unclear", [(1, 0, 1), (2, 4, 5)])
  expect marks_just(open_draft(kiosk_beyond_hints), "unclear", [(0, 0, 3), (0, 3, 7)])
}

test "the board shows a slip under its own letter, and none for a letter that's unused" {
  expect slips_shown(open_draft(kiosk_with("BbbDddd\nA.Bbb.D\nAaaaB.D"))) == "A41 B133 D141"
}

test "the largest draft fits a phone" {
  tab = open_draft(with_bricks(kiosk.resized(12, 9), "DEFGHIJKL"))
  tab.resize(320, 640)
  expect not tab.overflows_horizontally(css("html")) and tab.count(css(".slip")) == 12
  expect not tab.overflows_horizontally(css(".tools"))
}

const gave_up = "The search gave up, and changed nothing. Try other bricks or colors."

test "moving the stamps makes the draft ready, changes nothing else, and is one step to undo" {
  tab = open_draft(kiosk_with_two_answers)
  tab.click("Move the stamps")
  expect becomes_true(10s, () => standing(tab)[0] == "Ready to mail")
  expect saved_draft(tab).pieces == kiosk.pieces and saved_draft(tab).facade == kiosk.facade
  tab.click("Undo")
  wait(10s)
  expect saved_draft(tab) == kiosk_with_two_answers and tab.is_disabled("Undo")
  expect marks_just(tab, "unclear", [(1, 0, 1), (2, 4, 5)])
}

// With a wing behind a tall door, there are 12,800 stampings, which is too many to try.
const vast_and_hopeless = with_bricks(
  hopeless_kiosk.resized(12, 3),
  "........Dddd\n........Eeee\n........Ffff",
)
  .with_opening(Opening { is_door: true, top: 0, left: 7, bottom: 3, right: 8 })
  .with_stamps([square(0, 8), square(1, 8), square(2, 8)])

test "a search that finds nothing gives up within ten seconds, says so, and changes nothing" {
  set_time_limit(120s)
  draft = each(hopeless_kiosk, vast_and_hopeless)
  tab = open_draft(draft)
  tab.click("Move the stamps")
  wait(500ms)
  expect tab.is_visible("Looking for better stamps…")
  wait(5s)
  expect tab.is_visible(gave_up) == (draft == hopeless_kiosk)
  wait(4s)
  expect tab.is_visible(gave_up) and saved_draft(tab) == draft and tab.is_disabled("Undo")
  tab.type("Roof", "Spire")
  expect not tab.is_visible(gave_up)
}

type Interruption = new_roof | undo | other_tab | leaving

test "an edit stops the search, and so does leaving the board" {
  tab = open_draft(kiosk_with_two_answers)
  other = open_tab("/")
  go_to_board(other)
  tab.type("Roof", "Tiles")
  tab.click("Move the stamps")
  match Interruption.all[each(0..4)] {
    :new_roof => tab.type("Roof", "Spire")
    :undo => tab.click("Undo")
    :other_tab => other.type("Roof", "Spire")
    :leaving => tab.click("Back to building")
  }

  left = saved_draft(tab)
  wait(10s)
  expect saved_draft(tab) == left and left.stamps == kiosk_with_two_answers.stamps
  expect not tab.is_visible("Looking for better stamps…") and not tab.is_visible(gave_up)
}
