// Steps and questions for the page tests.
import test_tabs { BrowserTab, becomes_true, css, open_blank_tab, open_tab }

pub fn point(tab: BrowserTab, row: Int, column: Int) {
  tab.point_at(css(".board .scene"), F64(column * 48 + 20), F64(row * 38 + 19))
}

pub fn drag(tab: BrowserTab, row: Int, from: Int, to: Int) {
  point(tab, row, from)
  tab.pointer_down()
  point(tab, row, to)
  tab.pointer_up()
}

// With the joint tool, this acts on the seam to the square's left.
pub fn tap(tab: BrowserTab, row: Int, column: Int) { drag(tab, row, column, column) }

// Reads the drawn bricks back as rows such as "Aa..Xxx", in which X is a brick with no paint. It
// goes by where each brick really is on the screen.
pub fn drawn_wall(tab: BrowserTab, columns: Int = 6, rows: Int = 4) -> Text {
  wall = tab.bounding_box(css(".pad"))
  (width, height) = (wall.width / F64(columns), wall.height / F64(rows))
  var picture = List.filled(rows, List.filled(columns, u8('.')))
  for name in "ABCDEX".bytes {
    filter = if name == 'X' { ":not([data-parcel])" } else { "[data-parcel={Char(name)}]" }
    bricks = css(".board .brick{filter} .mortar")
    if tab.count(bricks) == 0 { continue }
    for box in tab.bounding_boxes(bricks) {
      (row, start) = (nearest((box.y - wall.y) / height), nearest((box.x - wall.x) / width))
      picture[row][start..start + nearest(box.width / width)].fill(name + 32)
      picture[row][start] = name
    }
  }

  picture.map(line => line.utf8_lossy()).join("/")
}

fn nearest(number: F64) -> Int { number.round().to_int() else panic("a box is on the screen") }

pub const bare_shed = "....../....../....../......"

pub fn slip_in_hand(tab: BrowserTab) -> Text {
  tab.texts(css(".slip[aria-pressed=true] b")).join("")
}

pub fn status(tab: BrowserTab) -> Text { tab.texts(css(".status-bar p")).join("") }

pub fn build_shed(tab: BrowserTab) {
  bricks = [(0, 2, 5), (1, 3, 5), (1, 0, 2), (0, 0, 1), (3, 1, 4), (3, 0, 0), (2, 0, 1), (2, 3, 4)]
  for (row, from, to) in bricks { drag(tab, row, from, to) }
}

pub fn take_hint(tab: BrowserTab) {
  for button in ["Hint", "Show me", "Mark it"] { tab.click(button) }
}

pub fn clear_wall(tab: BrowserTab) {
  for button in ["Start over", "Clear the wall"] { tab.click(button) }
}

pub fn finish_wall(tab: BrowserTab) {
  while not tab.is_disabled("Hint") { take_hint(tab) }
}

pub fn caption(tab: BrowserTab) -> Text { tab.texts(css(".caption :is(h2, .count)")).join(": ") }

pub fn sender_shown(tab: BrowserTab) -> Text? { tab.texts(css(".caption .sender")).first() }

pub fn choose(tab: BrowserTab, name: Str) {
  tab.click("Catalog")
  tab.click("Open {name}")
}

pub fn notices(tab: BrowserTab) -> List<Text> { tab.texts(css("aside [role=alert]")) }

// What the catalog says under a house's picture.
pub fn label_of(tab: BrowserTab, id: Str) -> Text {
  tab.click("Catalog")
  label = tab.texts(css("#about-{id}")).join("")
  tab.click("Close")
  label
}

// The page wrote this before it kept "Built" labels. The Shed is finished and open, the Tollhouse
// has been given one brick, and an order is half-built.
const first_save_bytes: [u8] = embed "first_save.json"
pub const first_save = first_save_bytes.utf8_lossy()

pub fn open_save(text: Str) -> BrowserTab {
  tab = open_tab("/")
  tab.store(:local, "wall-by-mail", text)
  tab.reload()
  tab
}

// The names and senders that the catalog has under "From friends".
pub fn friends(tab: BrowserTab) -> List<Text> {
  tab.click("Catalog")
  (names, senders) = (tab.texts(css(".friends .listing b")), tab.texts(css(".friends .sender")))
  tab.click("Close")
  List.filled_by(names.size, i => "{names[i]} {senders[i]}")
}

pub fn throw_out(tab: BrowserTab, name: Str) {
  for button in ["Catalog", "Throw out {name}", "Throw it out", "Close"] { tab.click(button) }
}

pub fn await_delivery(tab: BrowserTab) {
  expect becomes_true(60s, () => tab.count(css(".catalog")) == 0)
  expect tab.texts(css(".caption h2")) == ["Special Order"]
}

pub fn order(tab: BrowserTab, size: Str) {
  tab.click("Catalog")
  tab.click(size)
  await_delivery(tab)
}

pub fn key_of(id: Str) -> Text { "wall-by-mail/{id}" }

pub fn stored_share(tab: BrowserTab, id: Str) -> Text {
  tab.stored(:local, key_of(id)) else panic("it was saved")
}

// All that the browser keeps from one visit to the next, by its key.
pub fn all_stored(tab: BrowserTab) -> Map<Text, Text> {
  Map.of(tab.stored_keys(:local), key => (key, tab.stored(:local, key) else panic("it's listed")))
}

// Opens the page in a browser that has just these texts stored.
pub fn open_stored(texts: Map<Text, Text>, browser: Str = "tab") -> BrowserTab {
  tab = open_blank_tab(browser: browser)
  for key in tab.stored_keys(:local) { tab.store(:local, key, none) }
  for key, text in texts { tab.store(:local, key, text) }
  tab.visit("/")
  tab
}

// Each house in the catalog by its name, with its label and what its picture shows.
pub fn catalog_shown(tab: BrowserTab) -> Map<Text, Text> {
  tab.click("Catalog")
  shown = Map.of(tab.texts(css(".listing b")), name => {
    listing = ".listing[aria-label=\"Open {name}\"]"
    words = tab.texts(css("{listing} :is(.stamp, small)")).join(" ")
    (name, "{words}, {tab.count(css("{listing} svg *"))} shapes")
  })

  tab.click("Close")
  shown
}

// The page wrote this while it kept everything in one save. The Shed was finished and started over,
// a Small order has had a hint, and the Tollhouse is open at 5 of 12.
const labeled_save_bytes: [u8] = embed "labeled_save.json"
pub const labeled_save = labeled_save_bytes.utf8_lossy()

pub const part_lost = "Part of your saved work couldn't be read. The rest has been kept."
pub const all_lost = "Your saved walls couldn't be read, so every house starts afresh."

// For each string in some JSON, this has the string and a copy of the JSON in which it ends
// wrongly.
pub fn garbled_names(text: Str) -> List<(Text, Text)> {
  pieces = text.split('"').list()
  var garbled = List<(Text, Text)>()
  for at in 1..pieces.size by 2 {
    name = pieces[at]
    wrong = name.first_bytes(max(name.size - 1, 0)) + "z"
    garbled.push((name, "{pieces[..at].join(`"`)}\"{wrong}\"{pieces[at + 1..].join(`"`)}"))
  }

  garbled
}
