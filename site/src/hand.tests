import json
import random
import test_tabs { BrowserTab, css }
import ./hints/deductions { reason_out }
import ./saving/entries { Entry }
import ./testing/visitor { earlier_key, key_of, open_page }
import ./wall/samples { sheet_with, span, square }
import ./wall/sheet { Sheet }
import ./works/catalog { houses }

with test_tabs

fn save_with(id: Text, sheet: Sheet) -> Text {
  json.encode(Entry { last_opened: id, sheets: Map.of([id], _ => (id, sheet)) })
}

// A house has no share until its wall has changed.
fn sheet_in(tab: BrowserTab, id: Str) -> Sheet {
  text =
    tab.stored(:local, key_of(id)) else tab.stored(:local, earlier_key) else panic("it's saved")
  json.decode<Entry>(text).sheets[id]
}

fn walk_to(tab: BrowserTab, row: Int, column: Int) {
  tab.focus(css(".easel"))
  for _ in 0..=row { tab.press("down") }
  for _ in 0..column { tab.press("right") }
}

test "tapping a seam until it's right keeps the right marks, and leaves no wrong one" (seed: u32) {
  set_time_limit(120s)
  var rng = random.new(seed)
  house = houses[rng.below(3)]
  truth = reason_out(house.puzzle)
  known = rng.sample(truth.marks(), rng.below(truth.marks().size / 2))
  seams = truth.seams_with(:joint) + truth.seams_with(:tie)
  seam = seams[rng.below(seams.size)]
  tab = open_page(earlier: save_with(house.id, Sheet(house.puzzle).with_marks(known)))
  tab.click("Joint")
  walk_to(tab, seam.row, seam.column - 1)
  for key in ["space", "space", "ctrl+z", "space", "space", "space", "space"] {
    tab.press(key)
    sheet = sheet_in(tab, house.id)
    expect known.all(mark => sheet.has(mark) or mark == :joint(seam) or mark == :tie(seam))
    if sheet.line(seam) == :open or sheet.line(seam) == truth.line(seam) {
      expect sheet.marks().filter(mark => not truth.has(mark)) == []
    }
  }
}

test "each digit lays a brick of its length, whatever was there" {
  shed = houses[0].puzzle
  sheet = sheet_with(shed, "\n\n\n" + each("", "C", "Ccc", "Aa", ".Aaa"))
  tab = open_page(earlier: save_with("shed", sheet))
  walk_to(tab, 3, 0)
  holds_slip = each(false, true)
  if holds_slip { tab.press("c") }
  length = each(1..=4)
  tab.press("{length}")
  expect sheet_in(tab, "shed").brick_at(shed.plan, square(3, 0)) == span(3, 0, length)
  if holds_slip { expect sheet_in(tab, "shed").owner(span(3, 0, length)) == 2 }
}
