import test_tabs { css, open_tab }

with test_tabs

test "the first house has its stamps, its window and its door" {
  tab = open_tab("/")
  expect tab.texts(css(".scene .stamp")) == ["A1", "B1", "C1", "D2"]
  expect tab.attribute(css(".window"), "transform") == "translate(48 76)"
  expect tab.attribute(css(".door"), "transform") == "translate(192 76)"
}
