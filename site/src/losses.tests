// Where the notices of lost work are, and how long they stay.
import test_tabs { BrowserTab, css, open_blank_tab }
import ./player { all_lost, caption, choose, drag, labeled_save, notices, take_hint }

with test_tabs

fn open_phone(width: Int, height: Int, save: Str) -> BrowserTab {
  tab = open_blank_tab()
  tab.add_touch_screen()
  tab.resize(width, height)
  tab.store(:local, "wall-by-mail", save)
  tab.visit("/")
  tab
}

fn is_on_screen(tab: BrowserTab, target: Str, width: Int, height: Int) -> Bool {
  tab.bounding_boxes(target).all(box => {
    0.0 <= box.x <= F64(width) - box.width and 0.0 <= box.y <= F64(height) - box.height
  })
}

const alerts = css("aside [role=alert]")

test "on a phone, the news of a lost save is in sight, and stays until it's dismissed" {
  set_time_limit(120s)
  (width, height) = each((375, 553), (360, 560), (844, 340))
  tab = open_phone(width, height, labeled_save[..100])
  expect notices(tab) == [all_lost] and is_on_screen(tab, alerts, width, height)
  drag(tab, 0, 2, 5)
  expect caption(tab) == "The Potting Shed: 1 of 8 bricks laid" and notices(tab) == [all_lost]
  choose(tab, "The Tollhouse")
  expect notices(tab) == [all_lost]
  tab.click("Dismiss")
  expect notices(tab) == []
  take_hint(tab)
  tab.reload()
  expect notices(tab) == []
  choose(tab, "The Potting Shed")
  expect caption(tab) == "The Potting Shed: 1 of 8 bricks laid"
}
