import test_tabs { css, open_tab }
import ../design/drafts { kiosk, kiosk_beyond_hints, kiosk_with, with_bricks }
import ../designer { go_to_board, hold, marks_just, open_draft, slips_shown, standing }
import ../player { drag, tap }
import ../wall/samples { square }

with test_tabs

test "a new draft is all bare, and has no slips" {
  tab = open_tab("/")
  go_to_board(tab)
  expect standing(tab) == ["Not ready yet", "28 squares are bare."] and slips_shown(tab) == ""
}

test "the Kiosk is ready, until it's widened" {
  tab = open_draft(kiosk)
  tab.reload()
  expect slips_shown(tab) == "A41 B133 C141"
  expect standing(tab)[0] == "Ready to mail" and marks_just(tab, "bare", [])
  tab.type("Width", "8")
  expect standing(tab) == ["Not ready yet", "3 squares are bare."]
  expect marks_just(tab, "bare", [(0, 7, 8), (1, 7, 8), (2, 7, 8)])
  expect slips_shown(tab) == "A41 B133 C141" and tab.count(css(".board .stamp")) == 3
  tab.click("Undo")
  expect standing(tab)[0] == "Ready to mail"
}

test "stacked joints are marked" {
  tab = open_draft(kiosk)
  hold(tab, "B")
  tap(tab, 1, 2)
  drag(tab, 1, 3, 4)
  expect standing(tab) == ["Not ready yet", "A joint is stacked directly above another."]
  expect tab.count(css(".undone > *, .wrong > *")) == 2
  expect tab.count(css(".stacked [d='M144 3v32'], .stacked [d='M144 41v32']")) == 2
}

test "a split parcel is marked" {
  tab = open_draft(kiosk)
  for button in ["Parcel C", "Paint"] { tab.click(button) }
  tap(tab, 1, 0)
  expect standing(tab) == ["Not ready yet", "Parcel C is split. A parcel has to be one patch."]
  expect marks_just(tab, "split", [(0, 3, 7), (1, 0, 1), (1, 6, 7), (2, 6, 7)])
}

test "an uncolored brick, an unstamped parcel and an overfull one are marked" {
  expect marks_just(open_draft(with_bricks(kiosk, "\nX")), "uncolored", [(1, 0, 1)])
  tab = open_draft(kiosk.without_stamp(square(2, 4)))
  expect marks_just(tab, "unstamped", [(0, 0, 3), (1, 2, 5), (2, 4, 5)])
  expect tab.texts(css("#contents-1")) == ["Unstamped 3, 3, 1"]
  expect tab.texts(css(".slip .stamp")) == ["A4", "C1"]
  overfull = [(0, 0, 3), (0, 3, 7), (1, 0, 1), (1, 2, 5), (2, 0, 4), (2, 4, 5)]
  expect marks_just(open_draft(kiosk_with("AaaAaaa\nA.Aaa.C\nAaaaA.C")), "overfull", overfull)
}

test "with no plain fault, just the bricks that hints can't lay are marked" {
  tab = open_draft(kiosk)
  tab.click("Stamp")
  tap(tab, 1, 3)
  expect slips_shown(tab) == "A41 B331 C141"
  expect standing(tab) == ["Hints can't finish it", "They can't lay the 2 marked bricks."]
  expect marks_just(tab, "unclear", [(1, 0, 1), (2, 4, 5)])
  expect marks_just(open_draft(kiosk_beyond_hints), "unclear", [(0, 0, 3), (0, 3, 7)])
}

test "the board shows a slip under its own letter, and none for a letter that's unused" {
  expect slips_shown(open_draft(kiosk_with("BbbDddd\nA.Bbb.D\nAaaaB.D"))) == "A41 B133 D141"
}

test "the largest draft fits a phone" {
  tab = open_draft(with_bricks(kiosk.resized(12, 9), "DEFGHIJKL"))
  tab.resize(320, 640)
  expect not tab.overflows_horizontally(css("html")) and tab.count(css(".slip")) == 12
  expect not tab.overflows_horizontally(css(".tools"))
}
