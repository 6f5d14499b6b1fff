import test_tabs { css, open_tab }
import ./design/drafts { kiosk_with_two_answers }
import ./testing/designer { open_draft }
import ./testing/mason { take_hint }

with test_tabs

test "the first house has its stamps, its window and its door" {
  tab = open_tab("/")
  expect tab.texts(css(".scene .stamp")) == ["A4", "B3", "C4"]
  expect tab.attribute(css(".window"), "transform") == "translate(96 76)"
  expect tab.attribute(css(".door"), "transform") == "translate(240 76)"
  centers = ["120 19", "24 57", "216 133"]
  stamps = centers.flat_map(at => tab.texts(css(".scene [transform='translate({at})'] .stamp")))
  expect stamps == ["A4", "B3", "C4"]
}

test "each slip lists its parcel's lengths, with the stamped one first" {
  tab = open_tab("/")
  expect tab.texts(css(".slip .item")).join("") == "43324221"
  expect tab.texts(css(".slip .stamp")) == ["A4", "B3", "C4"]
  expect tab.texts(css(".count")) == ["0 of 8 bricks laid"]
  expect tab.texts(css("#contents-1")) == ["Stamped 3, 2"]
}

test "one slip is in hand at a time, and can be put down" {
  tab = open_tab("/")
  tab.click("Parcel A")
  tab.click("Parcel B")
  expect tab.attribute(css(".slip[aria-pressed=true]"), "data-parcel") == "B"
  tab.click("Parcel B")
  expect tab.count(css(".slip[aria-pressed=true]")) == 0
}

test "the rules are on the desk, except while a hint is" {
  tab = open_tab("/")
  expect tab.is_visible("Each parcel is one patch.")
  tab.click("Hint")
  expect not tab.is_visible("Each parcel is one patch.")
}

test "the rules say what the = beside a newcomer's first brick means" {
  tab = open_tab("/")
  take_hint(tab)
  expect tab.count(css(".easel .implied-tie")) > 0
  expect tab.is_visible("= means that no joint can go there.")
}

test "clicking about at random never breaks the page" {
  set_time_limit(120s)
  open_tab("/").run_random_steps(150)
}

test "clicking about at random never breaks the drawing board" {
  set_time_limit(120s)
  open_draft(kiosk_with_two_answers).run_random_steps(80)
}
