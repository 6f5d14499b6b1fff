import test_tabs { css, open_tab }

with test_tabs

test "the first house has its stamps, its window and its door" {
  tab = open_tab("/")
  expect tab.texts(css(".scene .stamp")) == ["A1", "B1", "C1", "D2"]
  expect tab.attribute(css(".window"), "transform") == "translate(48 76)"
  expect tab.attribute(css(".door"), "transform") == "translate(192 76)"
}

test "each slip lists its parcel's lengths, with the stamped one first" {
  tab = open_tab("/")
  expect tab.texts(css(".slip .item")).join("") == "142131111222"
  expect tab.texts(css(".slip .stamp")) == ["A1", "B1", "C1", "D2"]

  // The stamps of B and C are shut in by the window and the door, so those bricks start laid.
  expect tab.texts(css(".count")) == ["2 of 12 bricks laid"]
  expect tab.texts(css("#contents-1")) == ["Stamped 1 laid, 3, 1"]
}

test "one slip is in hand at a time, and can be put down" {
  tab = open_tab("/")
  tab.click("Parcel A")
  tab.click("Parcel B")
  expect tab.attribute(css(".slip[aria-pressed=true]"), "data-parcel") == "B"
  tab.click("Parcel B")
  expect tab.count(css(".slip[aria-pressed=true]")) == 0
}
