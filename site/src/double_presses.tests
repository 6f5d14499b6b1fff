// The second half of a double click or tap, when the first has uncovered a wall.
import test_tabs { BrowserTab, css, wait }
import ./testing/mason { caption, drag }
import ./testing/visitor { Device, all_stored, open_page }

with test_tabs

const desktop = Device { width: 1280, height: 800, has_touch: false }
const phone = Device { width: 390, height: 664, has_touch: true }

const easel = css(".easel")

// Presses a point of the window, which has to be on the target.
fn press_at(tab: BrowserTab, device: Device, target: Str, point: (F64, F64)) {
  box = tab.bounding_box(target)
  (x, y) = (point.0 - box.x, point.1 - box.y)
  if device.has_touch {
    tab.finger_down(target, x, y)
    tab.finger_up()
  } else {
    tab.point_at(target, x, y)
    tab.pointer_down()
    tab.pointer_up()
  }
}

// Takes the steps, and finds a point of the button at which the wall will be once it's pressed.
fn aim_at(device: Device, steps: [Str], button: Str) -> (BrowserTab, (F64, F64)) {
  (tab, rehearsal) = (open_page(device: device), open_page(device: device, browser: "rehearsal"))
  for step in steps { tab.click(step) }
  for step in steps { rehearsal.click(step) }
  rehearsal.click(button)
  (over, under) = (tab.bounding_box(button), rehearsal.bounding_box(css(".pad")))
  expect over.overlaps(under)
  x = (max(over.x, under.x) + min(over.x + over.width, under.x + under.width)) / 2.0
  y = (max(over.y, under.y) + min(over.y + over.height, under.y + under.height)) / 2.0
  (tab, (x, y))
}

test "a double click opens a house bare, and a double tap opens a blank draft" {
  (device, button) = each((desktop, "Open Thimble Cottage"), (phone, "Drawing board"))
  (tab, point) = aim_at(device, ["Catalog"], button)
  press_at(tab, device, button, point)
  wait(120ms)
  press_at(tab, device, easel, point)
  expect tab.is_disabled("Undo") and tab.is_disabled("Start over")
  if device == desktop {
    wait(1s)
    drag(tab, 0, 0, 1)
    expect caption(tab).starts_with("Thimble Cottage") and tab.count(css(".easel .brick")) == 1
  }
}

const tablet = Device { width: 700, height: 900, has_touch: true }
const to_board: List<Text> = ["Catalog", "Drawing board"]
const to_question: List<Text> = ["Hint", "Show me", "Mark it", "Start over"]

// The steps that put a button over a wall or a draft, and that button.
const covers: List<(List<Text>, Text)> = [
  (["Catalog"], "Open Gannet Light"),
  (to_board + ["Catalog"], "Open The Corner Bakery"),
  (["Controls"], "Back to work"),
  (to_board + ["Controls"], "Back to work"),
  (to_question, "Keep it"),
  (to_question, "Clear the wall"),
]

test "whichever button uncovers a wall, a second press there leaves it unmarked" {
  set_time_limit(240s)
  device = Device { ..tablet, has_touch: each(false, true) }
  (steps, button) = covers[each(0..covers.size)]
  (tab, point) = aim_at(device, steps, button)
  press_at(tab, device, button, point)
  before = all_stored(tab)
  wait(120ms)
  press_at(tab, device, easel, point)
  expect all_stored(tab) == before
}

test "a second press counts just when it's elsewhere, or over half a second later" {
  set_time_limit(240s)
  device = Device { ..tablet, has_touch: each(false, true) }
  (delay, drift, counts) =
    each((0ms, 0.0, false), (450ms, 15.0, false), (550ms, 0.0, true), (120ms, 40.0, true))
  (tab, (x, y)) = aim_at(device, ["Catalog"], "Open Gannet Light")
  press_at(tab, device, "Open Gannet Light", (x, y))
  wait(delay)
  press_at(tab, device, easel, (x + drift, y))
  expect tab.is_disabled("Undo") == not counts
}

test "quick taps on the wall itself all count, even after one that just missed it" {
  tab = open_page(device: desktop)
  tab.click("Joint")
  wall = tab.bounding_box(css(".pad"))
  x = wall.x + wall.width / 6.0
  for y in [wall.y - 5.0, wall.y + 5.0, wall.y + 5.0] { press_at(tab, desktop, easel, (x, y)) }
  for _ in 0..2 { tab.click("Undo") }
  expect tab.is_disabled("Undo") and tab.is_disabled("Start over")
}
