import test_tabs { css, open_tab }
import ./testing/mason { bare_shed, drawn_wall, point, slip_in_hand, spoken }

with test_tabs

test "the keys lay, color, draw joints and undo" {
  tab = open_tab("/")
  tab.focus(css(".easel"))
  for key in ["down", "up", "b", "2", "down", "right", "right", "t", "space"] { tab.press(key) }

  expect drawn_wall(tab) == "Bb..../Bbb.../....../......"
  expect spoken(tab) == "Row 2, column 3: parcel B, joint to the right"
  tab.press("ctrl+z")
  expect drawn_wall(tab) == "Bb..../....../....../......"
}

test "the key 1 lays a 1 in place of a longer brick" {
  tab = open_tab("/")
  tab.focus(css(".easel"))
  for key in ["down", "down", "down", "down", "c", "3", "1"] { tab.press(key) }

  expect drawn_wall(tab) == "....../....../....../C....."
}

test "Escape drops a drag, and then the slip" {
  tab = open_tab("/")
  tab.press("a")
  point(tab, 1, 3)
  tab.pointer_down()
  point(tab, 1, 5)
  tab.press("escape")
  tab.pointer_up()
  expect drawn_wall(tab) == bare_shed and slip_in_hand(tab) == "A"
  tab.press("escape")
  tab.press("d")
  expect slip_in_hand(tab) == ""
}

test "the keys do nothing behind the help" {
  tab = open_tab("/")
  tab.click("Controls")
  tab.press("a")
  tab.click("Back to work")
  expect slip_in_hand(tab) == ""
}
