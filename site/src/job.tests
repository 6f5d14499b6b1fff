import json
import test_tabs { css, open_tab }
import ./shares { share_of }
import ./testing/damage {
  all_lost, notices, order_lost, order_lost_in_catalog, part_lost, wall_lost,
}
import ./testing/mason { caption, clear_wall, finish_wall, slip_in_hand, take_hint }
import ./testing/old_saves { first_save }
import ./testing/shopper { choose, label_of }
import ./testing/visitor { earlier_key, key_of, open_page, opened_key, stored_share }
import ./wall/puzzle { Slip }
import ./wall/samples { sheet_with }

with test_tabs

test "each house keeps its own wall, and a reload comes back to the same one" {
  tab = open_tab("/")
  take_hint(tab)
  choose(tab, "Thimble Cottage")
  tab.reload()
  expect caption(tab) == "Thimble Cottage: 0 of 15 bricks laid"
  choose(tab, "The Potting Shed")
  expect caption(tab) == "The Potting Shed: 1 of 8 bricks laid"
}

test "the slip, the hint and the undo steps stay behind with their house" {
  tab = open_tab("/")
  choose(tab, "Thimble Cottage")
  take_hint(tab)
  tab.click("Parcel E")
  tab.click("Hint")
  choose(tab, "The Potting Shed")
  expect slip_in_hand(tab) == "" and not tab.is_visible("Put down E")
  expect tab.count(css(".hint")) == 0 and tab.is_disabled("Undo")
}

test "a finished house leads to the next, and is built in the catalog" {
  tab = open_tab("/")
  finish_wall(tab)
  tab.click("Next: The Tollhouse")
  expect caption(tab).starts_with("The Tollhouse")
  tab.click("Catalog")
  expect tab.texts(css(".listing small"))[..2] == ["Built", "12 bricks in 4 parcels"]
}

test "two tabs share a wall, and neither can undo the other's work" {
  (first, second) = (open_tab("/"), open_tab("/"))
  take_hint(first)
  take_hint(second)
  expect caption(first) == "The Potting Shed: 2 of 8 bricks laid" and first.is_disabled("Undo")
  choose(second, "Thimble Cottage")
  expect caption(first) == "The Potting Shed: 2 of 8 bricks laid"
}

test "Start over asks first, and can be undone once it's accepted" {
  tab = open_tab("/")
  take_hint(tab)
  tab.click("Start over")
  expect caption(tab) == "The Potting Shed: 1 of 8 bricks laid"
  tab.click("Keep it")
  tab.reload()
  expect caption(tab) == "The Potting Shed: 1 of 8 bricks laid"
  clear_wall(tab)
  expect caption(tab) == "The Potting Shed: 0 of 8 bricks laid"
  tab.click("Undo")
  expect caption(tab) == "The Potting Shed: 1 of 8 bricks laid"
}

test "declining to start over changes nothing, whichever keys were pressed meanwhile" {
  tab = open_tab("/")
  for _ in 0..3 { take_hint(tab) }
  for button in ["Undo", "Parcel A", "Start over"] { tab.click(button) }
  if each(false, true) { tab.press(each("ctrl+z", "ctrl+shift+z", "b")) }
  if each(false, true) { tab.press("escape") } else { tab.click("Keep it") }
  expect caption(tab) == "The Potting Shed: 2 of 8 bricks laid" and slip_in_hand(tab) == "A"
  tab.click("Redo")
  expect caption(tab) == "The Potting Shed: 3 of 8 bricks laid" and tab.is_disabled("Redo")
  for _ in 0..3 { tab.click("Undo") }
  expect caption(tab) == "The Potting Shed: 0 of 8 bricks laid" and tab.is_disabled("Undo")
}

test "consent to start one house over doesn't clear another that has taken its place" {
  (shed, tollhouse) = (houses[0].puzzle, houses[1].puzzle)
  var saved = Saved { last_opened: order_id, order: Order { model: "shed", slips: shed.slips } }
  saved.sheets[order_id] = sheet_with(shed, "\nBbb")
  tab = open_page(earlier: json.encode(saved))
  tab.click("Start over")
  saved.order = Order { model: "tollhouse", slips: tollhouse.slips }
  saved.sheets[order_id] = sheet_with(tollhouse, "Aa")
  tab.store(:local, earlier_key, json.encode(saved))
  tab.click("Clear the wall")
  expect caption(tab) == "Special Order: 2 of 12 bricks laid"
}

test "starting over can still be undone after another tab has opened another house" {
  (first, second) = (open_tab("/"), open_tab("/"))
  take_hint(first)
  clear_wall(first)
  choose(second, "The Tollhouse")
  expect not first.is_disabled("Undo")
  first.click("Undo")
  expect caption(first) == "The Potting Shed: 1 of 8 bricks laid"
}

test "another tab's save ends undo and redo just when it changes the wall that's open" {
  tab = open_tab("/")
  take_hint(tab)
  take_hint(tab)
  tab.click("Undo")
  var saved = json.decode<Saved>(stored_share(tab, "shed"))
  (shed, changes_this_wall) = (houses[0].puzzle, each(false, true))
  if changes_this_wall { saved.sheets["shed"] = sheet_with(shed, each("", "Bb\nBbb")) }
  if each(false, true) {
    saved.sheets["tollhouse"] = sheet_with(houses[1].puzzle, "Aa")
  }

  if each(false, true) { tab.store(:local, opened_key, `"tollhouse"`) }
  if each(false, true) { saved.order = Order { model: "shed", slips: shed.slips } }
  for id in ["shed", "tollhouse", order_id] {
    tab.store(:local, key_of(id), json.encode(share_of(saved, id)))
  }

  for button in ["Undo", "Redo"] { expect tab.is_disabled(button) == changes_this_wall }
}

test "a saved sheet for some other wall is passed over" {
  var saved = Saved { last_opened: "demolished" }
  saved.sheets["shed"] = Sheet(houses[3].puzzle)
  tab = open_page(earlier: json.encode(saved))
  take_hint(tab)
  expect caption(tab) == "The Potting Shed: 1 of 8 bricks laid"
}

test "play goes on when the browser can't save" {
  tab = open_tab("/")
  tab.set_storage_full(true)
  take_hint(tab)
  take_hint(tab)
  expect caption(tab) == "The Potting Shed: 2 of 8 bricks laid"
}

test "work that couldn't be saved is told of, and is saved once there's room" {
  tab = open_tab("/")
  tab.set_storage_full(true)
  take_hint(tab)
  choose(tab, "The Tollhouse")
  expect tab.is_visible("Your changes couldn't be saved on this device.")
  tab.set_storage_full(false)
  take_hint(tab)
  expect not tab.is_visible("Your changes couldn't be saved on this device.")
  tab.reload()
  expect caption(tab).starts_with("The Tollhouse")
  choose(tab, "The Potting Shed")
  expect caption(tab) == "The Potting Shed: 1 of 8 bricks laid"
}

test "a tab that has missed another's work catches up when it next saves" {
  (tab, other) = (open_tab("/"), open_tab("/", browser: "other"))
  take_hint(other)
  tab.store(:local, key_of("shed"), stored_share(other, "shed"), is_heard: false)
  choose(tab, "The Tollhouse")
  take_hint(tab)
  choose(tab, "The Potting Shed")
  expect caption(tab) == "The Potting Shed: 1 of 8 bricks laid"
}

test "a saved order that can't be built is passed over, and the other walls are kept" {
  shed = houses[0].puzzle
  slips: List<Slip> = each([], shed.slips + [shed.slips[0]])
  var saved = Saved { last_opened: order_id, order: Order { model: "shed", slips } }
  saved.sheets["shed"] = sheet_with(shed, "\nBbb")
  tab = open_page(earlier: json.encode(saved))
  expect caption(tab) == "The Potting Shed: 1 of 8 bricks laid"
  tab.click("Catalog")
  expect not tab.is_visible("Open Special Order")
}

test "a player whose saved order is passed over is told so" {
  saved = Saved { last_opened: order_id, order: Order { model: "demolished", slips: [] } }
  tab = open_page(earlier: json.encode(saved))
  expect notices(tab) == [order_lost]
  choose(tab, "The Tollhouse")
  expect notices(tab) == []
  tab.click("Catalog")
  expect tab.is_visible(order_lost_in_catalog)
}

test "however a save is damaged, its open wall comes back or the player is told" {
  shed = houses[0].puzzle
  id = each("shed", order_id)
  var saved = Saved { last_opened: id, order: Order { model: "shed", slips: shed.slips } }
  saved.sheets[id] = sheet_with(shed, "\nBbb")
  (part, damaged) = each(
    ("rows", "rows"),
    (`}`, ""),
    ("rows", "courses"),
    ("tie", "knot"),
    (`"parcel":1`, `"parcel":9`),
    ("[[", "[[],["),
    (`"model":"shed"`, `"model":"demolished"`),
    (`"stamped":3`, `"stamped":2`),
    ("others", "spares"),
  )
  expect json.encode(saved).contains(part)
  tab = open_page(earlier: json.encode(saved).replace(part, damaged))
  is_back = caption(tab).ends_with(": 1 of 8 bricks laid")
  expect notices(tab).size == if is_back { 0 } else { 1 }
  choose(tab, "The Potting Shed")
  take_hint(tab)
  expect notices(tab) == if part == `}` { [all_lost] } else { [] }
}

test "a word in one saved wall costs only that wall" {
  tab = open_tab("/")
  finish_wall(tab)
  for name in ["Thimble Cottage", "The Tollhouse"] {
    choose(tab, name)
    take_hint(tab)
  }

  damaged = stored_share(tab, "tollhouse").replace(`"parcel":0`, `"parcel":"first"`)
  tab.store(:local, key_of("tollhouse"), damaged)
  tab.reload()

  // D's stamped 1 is shut in by the door, so even a bare Tollhouse counts it.
  expect caption(tab) == "The Tollhouse: 1 of 12 bricks laid" and tab.is_disabled("Start over")
  expect notices(tab) == [wall_lost]
  take_hint(tab)
  tab.reload()
  expect caption(tab) == "The Tollhouse: 2 of 12 bricks laid" and notices(tab) == []
  choose(tab, "The Potting Shed")
  expect caption(tab) == "The Potting Shed: 8 of 8 bricks laid"
  expect label_of(tab, "shed") == "Built"
  choose(tab, "Thimble Cottage")
  expect caption(tab) == "Thimble Cottage: 1 of 15 bricks laid"
}

test "damage to one part of a save costs no other, and is told even after other moves" {
  set_time_limit(120s)
  part = each("shed", "tollhouse", order_id, "order")
  (before, some(rest)) = first_save.cut_text("\"{part}\":") else panic("it was saved")
  (start, some(end)) = rest.cut('[') else panic("it has a list")
  damage = each(`["word",`, "[word,", "[[],")
  tab = open_page(earlier: "{before}\"{part}\":{start}{damage}{end}")
  choose(tab, "Thimble Cottage")
  take_hint(tab)
  tab.reload()
  for (id, name, count) in [
    ("shed", "The Potting Shed", "8 of 8"),
    ("tollhouse", "The Tollhouse", "2 of 12"),
    (order_id, "Special Order", "2 of 16"),
  ] {
    tab.click("Catalog")
    expect tab.is_visible(order_lost_in_catalog) == (part == "order")
    if id == order_id and part == "order" { return }
    tab.click("Open {name}")
    expect notices(tab).size == if id == part { 1 } else { 0 }
    expect if id == part {
      tab.is_disabled("Start over")
    } else {
      caption(tab) == "{name}: {count} bricks laid"
    }
  }
}

test "a player is told of a lost order, and of the lost wall that opens in its place" {
  tab = open_page(earlier: `{"last_opened":"special","sheets":{"shed":0},"order":0}`)
  expect notices(tab) == [order_lost, wall_lost]
}

test "a house whose wall is lost is still built" {
  tab = open_tab("/")
  finish_wall(tab)
  tab.store(:local, key_of("shed"), stored_share(tab, "shed").replace("tie", each("knot", `"`)))
  tab.reload()
  expect caption(tab) == "The Potting Shed: 0 of 8 bricks laid" and label_of(tab, "shed") == "Built"
}

test "so is one from before the labels, once any move has been made" {
  tab = open_page(earlier: first_save)
  choose(tab, "The Tollhouse")
  take_hint(tab)
  tab.store(:local, earlier_key, first_save.replace("tie", "knot"))
  tab.reload()
  choose(tab, "The Potting Shed")
  expect caption(tab) == "The Potting Shed: 0 of 8 bricks laid" and label_of(tab, "shed") == "Built"
}

test "a house whose share can't be read at all starts afresh, and the player is told" {
  tab = open_page(earlier: first_save)
  clear_wall(tab)
  tab.store(:local, key_of("shed"), "lost in the mail")
  tab.reload()
  expect caption(tab) == "The Potting Shed: 0 of 8 bricks laid"
    and notices(tab) == [part_lost, wall_lost]
}

test "if nothing in a save can be read, every house starts afresh" {
  tab = open_page(earlier: each("lost in the mail", "[]", first_save[..40]))
  expect notices(tab) == [all_lost]
}

test "a save that's cut short keeps its whole walls, and the player is told until they reload" {
  (kept, _) = first_save.cut_text(`"special"`)
  tab = open_page(earlier: kept)
  expect caption(tab) == "The Potting Shed: 8 of 8 bricks laid"
  expect notices(tab) == [part_lost]
  if each(false, true) { clear_wall(tab) }
  choose(tab, "The Tollhouse")
  expect caption(tab) == "The Tollhouse: 2 of 12 bricks laid" and notices(tab).size == 1
  tab.reload()
  expect caption(tab) == "The Tollhouse: 2 of 12 bricks laid" and notices(tab) == []
}
