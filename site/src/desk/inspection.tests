import test_tabs { open_tab }
import ../testing/mason { drag, drawn_wall }

with test_tabs

test "a check passes right marks, and rubs out wrong ones only if it's asked to" {
  tab = open_tab("/")
  drag(tab, 1, 0, 2)
  drag(tab, 2, 3, 3)
  tab.click("Check")
  expect not tab.is_visible("Every mark so far is right.")
  tab.click("I'll find them")
  expect drawn_wall(tab) == "....../Bbb.../...BX./......"
  tab.click("Check")
  tab.click("Rub them out")
  expect drawn_wall(tab) == "....../Bbb.../....../......"
  tab.click("Check")
  expect tab.is_visible("Every mark so far is right.")
}
