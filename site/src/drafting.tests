import test_tabs { css, open_tab }
import ./design/drafts { kiosk }
import ./testing/designer {
  draw_kiosk, go_to_board, open_draft, saved_draft, saved_picture, standing,
}
import ./testing/mason { caption, drawn_wall, take_hint }
import ./testing/shopper { choose }
import ./testing/visitor { all_stored, draft_key }

with test_tabs

test "the Kiosk can be drawn, and is still on the board after a reload" {
  set_time_limit(120s)
  tab = open_tab("/")
  go_to_board(tab)
  draw_kiosk(tab)
  tab.reload()
  expect saved_draft(tab) == kiosk
  expect drawn_wall(tab, columns: 7, rows: 3) == "BbbCccc/A.Bbb.C/AaaaB.C"
  expect tab.texts(css(".easel .stamp")) == ["A4", "B1", "C1"]
  expect tab.attribute(css(".window"), "transform") == "translate(48 38)"
  expect tab.attribute(css(".door"), "transform") == "translate(240 38)"
}

test "a finger draws too, unless it's interrupted" {
  tab = open_tab("/")
  go_to_board(tab)
  scene = css(".easel .scene")
  tab.finger_down(scene, 20.0, 57.0)
  tab.finger_move(scene, 120.0, 57.0)
  is_interrupted = each(false, true)
  if is_interrupted { tab.cancel_touch() } else { tab.finger_up() }
  expect drawn_wall(tab, columns: 7).contains("/Xxx..../") == not is_interrupted
}

test "a new size or roof is one step to undo and redo" {
  tab = open_draft(kiosk)
  tab.type("Width", "6")
  tab.type("Roof", "Spire")
  tab.click("Undo")
  expect saved_picture(tab) == "Bbb###/AoBbb=/AaaaB=" and tab.value("Roof") == "gable"
  tab.click("Undo")
  expect saved_draft(tab) == kiosk and tab.is_disabled("Undo") and tab.value("Width") == "7"
  for _ in 0..2 { tab.click("Redo") }
  expect saved_draft(tab) == kiosk.resized(6, 3).with_roof(:spire)
    and tab.count(css(".finial")) == 1
}

test "Start over asks first, and can be undone" {
  tab = open_draft(kiosk)
  for button in ["Start over", "Keep it"] { tab.click(button) }
  expect saved_draft(tab) == kiosk
  for button in ["Start over", "Clear the draft"] { tab.click(button) }
  expect saved_draft(tab) == blank and tab.is_disabled("Start over")
  tab.click("Undo")
  expect saved_draft(tab) == kiosk
}

test "two tabs share the draft, and neither can undo the other's work" {
  (first, second) = (open_draft(kiosk), open_tab("/"))
  first.type("Width", "8")
  take_hint(second)
  expect not first.is_disabled("Undo")
  go_to_board(second)
  second.type("Height", "4")
  expect saved_draft(first) == kiosk.resized(8, 4)
  expect first.value("Height") == "4" and first.is_disabled("Undo")
}

test "designing leaves the walls alone, even when their keys are pressed" {
  tab = open_tab("/")
  take_hint(tab)
  walls = all_stored(tab)
  go_to_board(tab)
  tab.type("Width", "8")
  for key in ["ctrl+z", "ctrl+z"] { tab.press_in(css(".easel"), key) }
  expect all_stored(tab).filter((key, _) => key != draft_key) == walls
  if each(false, true) { tab.click("Back to building") } else { choose(tab, "The Potting Shed") }
  expect caption(tab) == "The Potting Shed: 1 of 8 bricks laid"
}

test "the wall and the draft each have their own Undo" {
  tab = open_tab("/")
  take_hint(tab)
  go_to_board(tab)
  expect tab.is_disabled("Undo")
  tab.type("Width", "8")
  for button in ["Start over", "Clear the draft"] { tab.click(button) }
  expect standing(tab).has("28 squares are bare.")
  for button in ["Back to building", "Undo"] { tab.click(button) }
  expect caption(tab) == "The Potting Shed: 0 of 8 bricks laid" and tab.is_disabled("Undo")
  choose(tab, "The Tollhouse")
  go_to_board(tab)
  tab.click("Undo")
  expect standing(tab).has("32 squares are bare.")
}
