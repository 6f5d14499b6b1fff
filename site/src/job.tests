import json
import test_tabs { css, open_tab }
import ./saving/entries { Entry }
import ./saving/shares { share_of }
import ./testing/mason { caption, clear_wall, finish_wall, slip_in_hand, take_hint }
import ./testing/shopper { choose }
import ./testing/visitor { earlier_key, key_of, open_page, opened_key, stored_share }
import ./wall/samples { sheet_with }

with test_tabs

test "each house keeps its own wall, and a reload comes back to the same one" {
  tab = open_tab("/")
  take_hint(tab)
  choose(tab, "Thimble Cottage")
  tab.reload()
  expect caption(tab) == "Thimble Cottage: 0 of 15 bricks laid"
  choose(tab, "The Potting Shed")
  expect caption(tab) == "The Potting Shed: 1 of 8 bricks laid"
}

test "the slip, the hint and the undo steps stay behind with their house" {
  tab = open_tab("/")
  choose(tab, "Thimble Cottage")
  take_hint(tab)
  tab.click("Parcel E")
  tab.click("Hint")
  choose(tab, "The Potting Shed")
  expect slip_in_hand(tab) == "" and not tab.is_visible("Put down E")
  expect tab.count(css(".hint")) == 0 and tab.is_disabled("Undo")
}

test "a finished house leads to the next, and is built in the catalog" {
  tab = open_tab("/")
  finish_wall(tab)
  tab.click("Next: The Tollhouse")
  expect caption(tab).starts_with("The Tollhouse")
  tab.click("Catalog")
  expect tab.texts(css(".listing small"))[..2] == ["Built", "12 bricks in 4 parcels"]
}

test "two tabs share a wall, and neither can undo the other's work" {
  (first, second) = (open_tab("/"), open_tab("/"))
  take_hint(first)
  take_hint(second)
  expect caption(first) == "The Potting Shed: 2 of 8 bricks laid" and first.is_disabled("Undo")
  choose(second, "Thimble Cottage")
  expect caption(first) == "The Potting Shed: 2 of 8 bricks laid"
}

test "Start over asks first, and can be undone once it's accepted" {
  tab = open_tab("/")
  take_hint(tab)
  tab.click("Start over")
  expect caption(tab) == "The Potting Shed: 1 of 8 bricks laid"
  tab.click("Keep it")
  tab.reload()
  expect caption(tab) == "The Potting Shed: 1 of 8 bricks laid"
  clear_wall(tab)
  expect caption(tab) == "The Potting Shed: 0 of 8 bricks laid"
  tab.click("Undo")
  expect caption(tab) == "The Potting Shed: 1 of 8 bricks laid"
}

test "declining to start over changes nothing, whichever keys were pressed meanwhile" {
  tab = open_tab("/")
  for _ in 0..3 { take_hint(tab) }
  for button in ["Undo", "Parcel A", "Start over"] { tab.click(button) }
  if each(false, true) { tab.press(each("ctrl+z", "ctrl+shift+z", "b")) }
  if each(false, true) { tab.press("escape") } else { tab.click("Keep it") }
  expect caption(tab) == "The Potting Shed: 2 of 8 bricks laid" and slip_in_hand(tab) == "A"
  tab.click("Redo")
  expect caption(tab) == "The Potting Shed: 3 of 8 bricks laid" and tab.is_disabled("Redo")
  for _ in 0..3 { tab.click("Undo") }
  expect caption(tab) == "The Potting Shed: 0 of 8 bricks laid" and tab.is_disabled("Undo")
}

test "consent to start one house over doesn't clear another that has taken its place" {
  (shed, tollhouse) = (houses[0].puzzle, houses[1].puzzle)
  var entry = Entry { last_opened: order_id, order: Order { model: "shed", slips: shed.slips } }
  entry.sheets[order_id] = sheet_with(shed, "\nBbb")
  tab = open_page(earlier: json.encode(entry))
  tab.click("Start over")
  entry.order = Order { model: "tollhouse", slips: tollhouse.slips }
  entry.sheets[order_id] = sheet_with(tollhouse, "Aa")
  tab.store(:local, earlier_key, json.encode(entry))
  tab.click("Clear the wall")
  expect caption(tab) == "Special Order: 2 of 12 bricks laid"
}

test "starting over can still be undone after another tab has opened another house" {
  (first, second) = (open_tab("/"), open_tab("/"))
  take_hint(first)
  clear_wall(first)
  choose(second, "The Tollhouse")
  expect not first.is_disabled("Undo")
  first.click("Undo")
  expect caption(first) == "The Potting Shed: 1 of 8 bricks laid"
}

test "another tab's save ends undo and redo just when it changes the wall that's open" {
  tab = open_tab("/")
  take_hint(tab)
  take_hint(tab)
  tab.click("Undo")
  var entry = json.decode<Entry>(stored_share(tab, "shed"))
  (shed, changes_this_wall) = (houses[0].puzzle, each(false, true))
  if changes_this_wall { entry.sheets["shed"] = sheet_with(shed, each("", "Bb\nBbb")) }
  if each(false, true) {
    entry.sheets["tollhouse"] = sheet_with(houses[1].puzzle, "Aa")
  }

  if each(false, true) { tab.store(:local, opened_key, `"tollhouse"`) }
  if each(false, true) { entry.order = Order { model: "shed", slips: shed.slips } }
  for id in ["shed", "tollhouse", order_id] {
    tab.store(:local, key_of(id), json.encode(share_of(entry.saved(), id).entry(id)))
  }

  for button in ["Undo", "Redo"] { expect tab.is_disabled(button) == changes_this_wall }
}
