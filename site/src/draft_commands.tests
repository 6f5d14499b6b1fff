import test_tabs { css, open_tab, wait }
import ./design/draft { Draft }
import ./design/drafts { kiosk }
import ./design/facade { Facade }
import ./testing/designer { go_to_board, open_draft, saved_draft, saved_picture, standing }
import ./testing/mason { point, press_all, spoken, tap }

with test_tabs

test "the Kiosk can be drawn by the keys alone" {
  tab = open_draft(Draft(Facade(7, 3, :gable)))
  press_all(tab, "a down down 1 down 4 b up up 3 down right right 3 down right right 1")
  press_all(tab, "c right right 1 up 1 up left left left 4")
  press_all(tab, "t t down down space right space right right space")
  press_all(tab, "t up left left left left left space space t right right right right enter enter")
  expect saved_picture(tab) == "BbbCccc/AoBbb=C/AaaaB=C" and standing(tab)[0] == "Ready to mail"
  expect spoken(tab) == "Row 2, column 6: door"
  press_all(tab, "ctrl+z ctrl+z ctrl+shift+z")
  expect saved_picture(tab) == "BbbCccc/AoBbb#C/AaaaB#C"
  expect spoken(tab) == "Row 2, column 6: bare"
  press_all(tab, "down left")
  expect spoken(tab) == "Row 3, column 5: a 1 of parcel B, stamped here"
}

test "a window reaches from one press to the next, wherever the mouse goes meanwhile" {
  tab = open_draft(kiosk)
  tab.click("Window")
  tap(tab, 1, 1)
  press_all(tab, "down space down right")
  point(tab, 2, 4)
  tab.press("space")
  expect saved_picture(tab) == "oo#Cccc/ooBbb=C/AaaaB=C"
}

test "Escape gives up an opening, and then the color" {
  tab = open_draft(kiosk)
  for button in ["Door", "Color A"] { tab.click(button) }
  press_all(tab, "down space right escape")
  expect saved_draft(tab) == kiosk and tab.count(css(".door")) == 1
  press_all(tab, "escape 1")
  expect saved_picture(tab) == "#X#Cccc/AoBbb=C/AaaaB=C"
}

test "the help at the board is about designing" {
  tab = open_draft(kiosk)
  tab.click("Controls")
  expect tab.has_text(css(".help"), "press Space at two corners")
}

test "the wall and the draft each have their own cursor" {
  tab = open_tab("/")
  press_all(tab, "down down right right")
  expect spoken(tab) == "Row 2, column 3: wall"
  go_to_board(tab)
  expect spoken(tab) == "" and tab.count(css(".cursor")) == 0
  press_all(tab, "down")
  expect spoken(tab) == "Row 1, column 1: bare" and tab.count(css(".cursor")) == 1
  press_all(tab, "right ".repeat(6))
  expect spoken(tab) == "Row 1, column 7: bare"
  tab.type("Width", "4")
  expect spoken(tab) == "Row 1, column 4: bare"
  tab.click("Back to building")
  expect spoken(tab) == "Row 2, column 3: wall"
}

test "the board ignores a held Space and the right button" {
  tab = open_tab("/")
  go_to_board(tab)
  tab.click("Window")
  press_all(tab, "down")
  tab.key_down("space")
  for _ in 0..3 { tab.key_repeat("space") }
  tab.key_up("space")
  press_all(tab, "right space")
  expect tab.count(css(".window")) == 1 and standing(tab).has("26 squares are bare.")
  drawn = saved_draft(tab)
  tab.click("Lay")
  wait(1s)
  tab.right_click(css(".pad"))
  expect saved_draft(tab) == drawn
  tab.click(css(".pad"))
  expect saved_draft(tab) != drawn
}
