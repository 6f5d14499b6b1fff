import test_tabs { css, open_tab }
import ./design/drafts { kiosk_with_two_answers }
import ./testing/designer { open_draft, slips_shown }
import ./testing/mason { caption, drag, drawn_wall, slip_in_hand, take_hint, tap }

with test_tabs

test "the first house has its stamps, its window and its door" {
  tab = open_tab("/")
  expect tab.texts(css(".scene .stamp")) == ["A4", "B3", "C4"]
  expect tab.attribute(css(".window"), "transform") == "translate(96 76)"
  expect tab.attribute(css(".door"), "transform") == "translate(240 76)"
  centers = ["120 19", "24 57", "216 133"]
  stamps = centers.flat_map(at => tab.texts(css(".scene [transform='translate({at})'] .stamp")))
  expect stamps == ["A4", "B3", "C4"]
}

test "the README's example goes from the Shed's slips to its postcard" {
  tab = open_tab("/")
  expect slips_shown(tab) == "A43 B32 C4221"
  tab.click("Hint")
  expect tab.is_visible("Where can B's stamped 3 lie?")
  for button in ["Show me", "Mark it", "Parcel B"] { tab.click(button) }

  // The README counts rows and columns from 1, and these steps count from 0.
  drag(tab, 0, 0, 1)
  expect tab.texts(css(".slip[data-parcel=B] .postmark")) == ["All laid"]
  drag(tab, 0, 2, 5)
  expect slip_in_hand(tab) == "A"
  drag(tab, 1, 3, 5)
  drag(tab, 3, 1, 4)
  expect slip_in_hand(tab) == "C"
  tap(tab, 3, 0)
  drag(tab, 2, 0, 1)
  drag(tab, 2, 3, 4)
  expect caption(tab) == "The Potting Shed: 8 of 8 bricks laid"
  expect drawn_wall(tab) == "BbAaaa/BbbAaa/Cc.Cc./CCccc."
  expect tab.texts(css(".postcard p"))
    == ["The seedlings are out of the wind at last, and so am I.", "— Mr. Pell"]
  tab.click("Next: The Tollhouse")
  expect caption(tab).starts_with("The Tollhouse")
}

test "each slip lists its parcel's lengths, with the stamped one first" {
  tab = open_tab("/")
  expect tab.texts(css(".slip .item")).join("") == "43324221"
  expect tab.texts(css(".slip .stamp")) == ["A4", "B3", "C4"]
  expect tab.texts(css(".count")) == ["0 of 8 bricks laid"]
  expect tab.texts(css("#contents-1")) == ["Stamped 3, 2"]
}

test "one slip is in hand at a time, and can be put down" {
  tab = open_tab("/")
  tab.click("Parcel A")
  tab.click("Parcel B")
  expect tab.attribute(css(".slip[aria-pressed=true]"), "data-parcel") == "B"
  tab.click("Parcel B")
  expect tab.count(css(".slip[aria-pressed=true]")) == 0
}

test "the rules are on the desk, except while a hint is" {
  tab = open_tab("/")
  expect tab.is_visible("Each parcel is one patch.")
  tab.click("Hint")
  expect not tab.is_visible("Each parcel is one patch.")
}

test "the rules say what the = beside a newcomer's first brick means" {
  tab = open_tab("/")
  take_hint(tab)
  expect tab.count(css(".easel .implied-tie")) > 0
  expect tab.is_visible("= means that no joint can go there.")
}

test "clicking about at random never breaks the page" {
  set_time_limit(120s)
  open_tab("/").run_random_steps(150)
}

test "clicking about at random never breaks the drawing board" {
  set_time_limit(120s)
  open_draft(kiosk_with_two_answers).run_random_steps(80)
}
