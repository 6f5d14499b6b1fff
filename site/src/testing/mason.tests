// Steps and questions for the page tests of building a wall.
import test_tabs { BrowserTab, css }

pub fn point(tab: BrowserTab, row: Int, column: Int) {
  tab.point_at(css(".easel .scene"), F64(column * 48 + 20), F64(row * 38 + 19))
}

pub fn drag(tab: BrowserTab, row: Int, from: Int, to: Int) {
  point(tab, row, from)
  tab.pointer_down()
  point(tab, row, to)
  tab.pointer_up()
}

// With the joint tool, this acts on the seam to the square's left.
pub fn tap(tab: BrowserTab, row: Int, column: Int) { drag(tab, row, column, column) }

// Reads the drawn bricks back as rows such as "Aa..Xxx", in which X is a brick with no paint. It
// goes by where each brick really is on the screen.
pub fn drawn_wall(tab: BrowserTab, columns: Int = 6, rows: Int = 4) -> Text {
  wall = tab.bounding_box(css(".pad"))
  (width, height) = (wall.width / F64(columns), wall.height / F64(rows))
  var picture = List.filled(rows, List.filled(columns, u8('.')))
  for name in "ABCDEX".bytes {
    filter = if name == 'X' { ":not([data-parcel])" } else { "[data-parcel={Char(name)}]" }
    bricks = css(".easel .brick{filter} .mortar")
    if tab.count(bricks) == 0 { continue }
    for box in tab.bounding_boxes(bricks) {
      (row, start) = (nearest((box.y - wall.y) / height), nearest((box.x - wall.x) / width))
      picture[row][start..start + nearest(box.width / width)].fill(name + 32)
      picture[row][start] = name
    }
  }

  picture.map(line => line.utf8_lossy()).join("/")
}

fn nearest(number: F64) -> Int { number.round().to_int() else panic("a box is on the screen") }

pub const bare_shed = "....../....../....../......"

pub fn slip_in_hand(tab: BrowserTab) -> Text {
  tab.texts(css(".slip[aria-pressed=true] b")).join("")
}

pub fn status(tab: BrowserTab) -> Text { tab.texts(css(".status-bar p")).join("") }

pub fn build_shed(tab: BrowserTab) {
  bricks = [(0, 2, 5), (1, 3, 5), (1, 0, 2), (0, 0, 1), (3, 1, 4), (3, 0, 0), (2, 0, 1), (2, 3, 4)]
  for (row, from, to) in bricks { drag(tab, row, from, to) }
}

pub fn take_hint(tab: BrowserTab) {
  for button in ["Hint", "Show me", "Mark it"] { tab.click(button) }
}

pub fn clear_wall(tab: BrowserTab) {
  for button in ["Start over", "Clear the wall"] { tab.click(button) }
}

pub fn finish_wall(tab: BrowserTab) {
  while not tab.is_disabled("Hint") { take_hint(tab) }
}

pub fn caption(tab: BrowserTab) -> Text { tab.texts(css(".caption :is(h2, .count)")).join(": ") }

pub fn sender_shown(tab: BrowserTab) -> Text? { tab.texts(css(".caption .sender")).first() }

// Presses each key in turn, with the focus on the wall or the draft.
pub fn press_all(tab: BrowserTab, keys: Str) {
  tab.focus(css(".easel"))
  for key in keys.words() { tab.press(key) }
}

// What a screen reader is told of the cursor's square.
pub fn spoken(tab: BrowserTab) -> Text { tab.texts(css(".easel .sr-only")).join("") }

pub fn tool_in_hand(tab: BrowserTab) -> Text {
  tab.texts(css(".tools [aria-pressed=true]")).join("")
}
