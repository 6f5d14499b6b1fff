import test_tabs { open_tab }
import ./testing/designer { color_in_hand, go_to_board }
import ./testing/mason { slip_in_hand, tool_in_hand }
import ./testing/shopper { choose }

with test_tabs

test "the wall and the draft each have their own tool and color in hand" {
  tab = open_tab("/")
  for button in ["Erase", "Parcel B"] { tab.click(button) }
  expect tool_in_hand(tab) == "Paint"
  go_to_board(tab)
  expect tool_in_hand(tab) == "Lay" and color_in_hand(tab) == ""
  for button in ["Erase", "Color C"] { tab.click(button) }
  expect tool_in_hand(tab) == "Erase"
  tab.click("Back to building")
  expect tool_in_hand(tab) == "Paint" and slip_in_hand(tab) == "B"
  choose(tab, "The Tollhouse")
  expect tool_in_hand(tab) == "Lay" and slip_in_hand(tab) == ""
  go_to_board(tab)
  expect tool_in_hand(tab) == "Erase" and color_in_hand(tab) == "C"
}
