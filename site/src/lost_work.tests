// What damage to the stored texts costs, and what the player is told. desk/notices.tests has where
// the notices are, and how long they stay.
import json
import test_tabs { BrowserTab, css, open_tab }
import ./design/drafts { kiosk }
import ./mail/presents { link_to, numbered_kiosk, zoes_kiosk, zoes_words }
import ./saving/entries { Entry }
import ./testing/damage {
  all_lost, garbled_names, gift_lost, notices, order_lost, order_lost_in_catalog, part_lost,
  wall_lost,
}
import ./testing/designer { go_to_board, saved_draft, slips_shown }
import ./testing/mason { caption, clear_wall, finish_wall, take_hint }
import ./testing/old_saves { first_save, labeled_save }
import ./testing/shopper { catalog_shown, choose, friends, label_of, throw_house_out }
import ./testing/visitor {
  all_stored, draft_key, earlier_key, key_of, open_page, open_with_20_gifts, stored_share,
}
import ./wall/puzzle { Slip }
import ./wall/samples { sheet_with }
import ./wall/sheet { Sheet }
import ./works/catalog { houses }
import ./works/orders { Order }

with test_tabs

test "a saved sheet for some other wall is passed over" {
  var saved = Entry { last_opened: "demolished" }
  saved.sheets["shed"] = Sheet(houses[3].puzzle)
  tab = open_page(earlier: json.encode(saved))
  expect notices(tab) == [part_lost, "Your saved wall doesn't fit this house, so it starts afresh."]
  take_hint(tab)
  expect caption(tab) == "The Potting Shed: 1 of 8 bricks laid"
}

test "a word in one saved wall costs only that wall" {
  tab = open_tab("/")
  finish_wall(tab)
  for name in ["Thimble Cottage", "The Tollhouse"] {
    choose(tab, name)
    take_hint(tab)
  }

  damaged = stored_share(tab, "tollhouse").replace(`"parcel":0`, `"parcel":"first"`)
  tab.store(:local, key_of("tollhouse"), damaged)
  tab.reload()

  // D's stamped 1 is shut in by the door, so even a bare Tollhouse counts it.
  expect caption(tab) == "The Tollhouse: 1 of 12 bricks laid" and tab.is_disabled("Start over")
  expect notices(tab) == [wall_lost]
  take_hint(tab)
  tab.reload()
  expect caption(tab) == "The Tollhouse: 2 of 12 bricks laid" and notices(tab) == []
  choose(tab, "The Potting Shed")
  expect caption(tab) == "The Potting Shed: 8 of 8 bricks laid"
  expect label_of(tab, "shed") == "Built"
  choose(tab, "Thimble Cottage")
  expect caption(tab) == "Thimble Cottage: 1 of 15 bricks laid"
}

test "a house whose wall is lost is still built" {
  tab = open_tab("/")
  finish_wall(tab)
  tab.store(:local, key_of("shed"), stored_share(tab, "shed").replace("tie", each("knot", `"`)))
  tab.reload()
  expect caption(tab) == "The Potting Shed: 0 of 8 bricks laid" and label_of(tab, "shed") == "Built"
}

test "a house from before the labels is still built if its wall is lost after any move" {
  tab = open_page(earlier: first_save)
  choose(tab, "The Tollhouse")
  take_hint(tab)
  tab.store(:local, earlier_key, first_save.replace("tie", "knot"))
  tab.reload()
  choose(tab, "The Potting Shed")
  expect caption(tab) == "The Potting Shed: 0 of 8 bricks laid" and label_of(tab, "shed") == "Built"
}

test "a house whose share can't be read at all starts afresh, and the player is told" {
  tab = open_page(earlier: first_save)
  clear_wall(tab)
  tab.store(:local, key_of("shed"), "lost in the mail")
  tab.reload()
  expect caption(tab) == "The Potting Shed: 0 of 8 bricks laid"
    and notices(tab) == [part_lost, wall_lost]
}

test "a saved order that can't be built is passed over, and the other walls are kept" {
  shed = houses[0].puzzle
  slips: List<Slip> = each([], shed.slips + [shed.slips[0]])
  var saved = Entry { last_opened: order_id, order: Order { model: "shed", slips } }
  saved.sheets["shed"] = sheet_with(shed, "\nBbb")
  tab = open_page(earlier: json.encode(saved))
  expect caption(tab) == "The Potting Shed: 1 of 8 bricks laid"
  tab.click("Catalog")
  expect not tab.is_visible("Open Special Order")
}

test "a player whose saved order is passed over is told so" {
  saved = Entry { last_opened: order_id, order: Order { model: "demolished", slips: [] } }
  tab = open_page(earlier: json.encode(saved))
  expect notices(tab) == [order_lost]
  choose(tab, "The Tollhouse")
  expect notices(tab) == []
  tab.click("Catalog")
  expect tab.is_visible(order_lost_in_catalog)
}

test "a player is told of a lost order, and of the lost wall that opens in its place" {
  tab = open_page(earlier: `{"last_opened":"special","sheets":{"shed":0},"order":0}`)
  expect notices(tab) == [order_lost, wall_lost]
}

test "however a save is damaged, its open wall comes back or the player is told" {
  shed = houses[0].puzzle
  id = each("shed", order_id)
  var saved = Entry { last_opened: id, order: Order { model: "shed", slips: shed.slips } }
  saved.sheets[id] = sheet_with(shed, "\nBbb")
  (part, damaged) = each(
    ("rows", "rows"),
    (`}`, ""),
    ("rows", "courses"),
    ("tie", "knot"),
    (`"parcel":1`, `"parcel":9`),
    ("[[", "[[],["),
    (`"model":"shed"`, `"model":"demolished"`),
    (`"stamped":3`, `"stamped":2`),
    ("others", "spares"),
  )
  expect json.encode(saved).contains(part)
  tab = open_page(earlier: json.encode(saved).replace(part, damaged))
  is_back = caption(tab).ends_with(": 1 of 8 bricks laid")
  expect notices(tab).size == if is_back { 0 } else { 1 }
  choose(tab, "The Potting Shed")
  take_hint(tab)
  expect notices(tab) == if part == `}` { [all_lost] } else { [] }
}

test "damage to one part of a save costs no other, and is told even after other moves" {
  set_time_limit(120s)
  part = each("shed", "tollhouse", order_id, "order")
  (before, some(rest)) = first_save.cut_text("\"{part}\":") else panic("it was saved")
  (start, some(end)) = rest.cut('[') else panic("it has a list")
  damage = each(`["word",`, "[word,", "[[],")
  tab = open_page(earlier: "{before}\"{part}\":{start}{damage}{end}")
  choose(tab, "Thimble Cottage")
  take_hint(tab)
  tab.reload()
  for (id, name, count) in [
    ("shed", "The Potting Shed", "8 of 8"),
    ("tollhouse", "The Tollhouse", "2 of 12"),
    (order_id, "Special Order", "2 of 16"),
  ] {
    tab.click("Catalog")
    expect tab.is_visible(order_lost_in_catalog) == (part == "order")
    if id == order_id and part == "order" { return }
    tab.click("Open {name}")
    expect notices(tab).size == if id == part { 1 } else { 0 }
    expect if id == part {
      tab.is_disabled("Start over")
    } else {
      caption(tab) == "{name}: {count} bricks laid"
    }
  }
}

test "if nothing in a save can be read, every house starts afresh" {
  tab = open_page(earlier: each("lost in the mail", "[]", first_save[..40]))
  expect notices(tab) == [all_lost]
}

test "a save that's cut short keeps its whole walls, and the player is told until they reload" {
  (kept, _) = first_save.cut_text(`"special"`)
  tab = open_page(earlier: kept)
  expect caption(tab) == "The Potting Shed: 8 of 8 bricks laid"
  expect notices(tab) == [part_lost]
  if each(false, true) { clear_wall(tab) }
  choose(tab, "The Tollhouse")
  expect caption(tab) == "The Tollhouse: 2 of 12 bricks laid" and notices(tab).size == 1
  tab.reload()
  expect caption(tab) == "The Tollhouse: 2 of 12 bricks laid" and notices(tab) == []
}

// The Shed is built, there's a draft, and each of two friends' houses has a brick. Then the first
// one's slips get `damage` in place of a length.
fn open_with_damaged_gift(damage: Str) -> BrowserTab {
  tab = open_page(earlier: first_save, draft: kiosk)
  for gift in [numbered_kiosk(1), zoes_kiosk] {
    tab.visit(link_to(gift))
    take_hint(tab)
  }

  id = numbered_kiosk(1).id()
  (start, some(end)) = stored_share(tab, id).cut_text(`"stamped":4`) else panic("it has slips")
  tab.store(:local, key_of(id), "{start}\"stamped\":{damage}{end}")
  tab.reload()
  tab
}

test "a word in one friend's slips costs only that house, and the player is told" {
  set_time_limit(120s)
  tab = open_with_damaged_gift(each("four", `"four"`, "3"))
  expect notices(tab).has(gift_lost) and friends(tab) == ["Zoë's Kiosk from 美咲"]

  // C's stamped 1 is shut in by the door, so even a bare Kiosk counts it.
  expect caption(tab) == "Zoë's Kiosk: 2 of 8 bricks laid" and not tab.is_disabled("Start over")
  finish_wall(tab)
  tab.reload()
  expect tab.texts(css(".postcard p")) == [zoes_words.message, "— 美咲"]
  choose(tab, "The Potting Shed")
  expect caption(tab) == "The Potting Shed: 8 of 8 bricks laid"
  go_to_board(tab)
  expect slips_shown(tab) == "A41 B133 C141" and notices(tab) == [gift_lost]
}

test "a damaged house comes back with its wall by its link, or can be thrown out" {
  tab = open_with_damaged_gift("four")
  choose(tab, "The Tollhouse")
  is_wanted = each(false, true)
  if is_wanted {
    tab.visit(link_to(numbered_kiosk(1)))
  } else {
    throw_house_out(tab, "the damaged house")
  }

  tab.reload()
  expect notices(tab) == [] and friends(tab).size == if is_wanted { 2 } else { 1 }
  expect caption(tab).starts_with("Kiosk 1") == is_wanted and not tab.is_disabled("Start over")
}

test "several lost houses share one notice, and each has its place in the catalog" {
  tab = open_with_damaged_gift("four")
  tab.store(
    :local,
    key_of(zoes_kiosk.id()),
    stored_share(tab, zoes_kiosk.id()).replace("Tea", "Te"),
  )
  expect notices(tab).last()
    == "Some friends' houses couldn't be read. Open their links again, or throw them out in the catalog."
  tab.click("Catalog")
  listing = "This house couldn't be read. Its link will bring it back."
  expect tab.texts(css(".gift p")) == [listing, listing]
}

test "a damaged house takes up no room" {
  tab = open_with_20_gifts()
  text = tab.stored(:local, earlier_key) else panic("it was saved")
  tab.store(:local, earlier_key, text.replace("Kiosk 7", "Kiosk seven"))
  tab.visit(link_to(zoes_kiosk))
  expect caption(tab).starts_with("Zoë's Kiosk") and notices(tab) == [gift_lost]
}

test "a damaged draft costs nothing else, and the player is told until they draw again" {
  tab = open_page(earlier: first_save)
  (part, damaged) = each((`"end":3`, `"end":three`), (`"end":3`, `"end":30`), ("}", ""))
  tab.store(:local, draft_key, json.encode(kiosk).replace(part, damaged))
  tab.reload()
  expect caption(tab) == "The Potting Shed: 8 of 8 bricks laid"
  tab.click("Catalog")
  expect tab.is_visible("Your saved draft couldn't be read. Draw another.")
  tab.click("Drawing board")
  expect notices(tab) == ["Your saved draft couldn't be read, so the board starts afresh."]
  tab.type("Width", "8")
  expect notices(tab) == [] and tab.stored(:local, earlier_key) == first_save
}

test "a garbled name in the draft costs only what it stood for, and is told until they draw again" {
  tab = open_tab("/")
  (before, some(after)) = json.encode(kiosk).cut_text(`"parcel"`) else panic("it has colors")
  tab.store(:local, draft_key, before + `"parcex"` + after)
  tab.reload()
  tab.click("Catalog")
  expect tab.is_visible("Part of your saved draft couldn't be read.")
  tab.click("Drawing board")
  expect notices(tab) == ["Part of your saved draft couldn't be read. The rest has been kept."]
  tab.type("Width", "8")
  expect notices(tab) == [] and not tab.is_disabled("Undo")
  expect saved_draft(tab).pieces.map(piece => piece.span) == kiosk.pieces.map(piece => piece.span)
  expect saved_draft(tab).pieces.count(piece => piece.parcel is none) == 1
}

test "a garbled name is told as the page opens, and the rest is kept" {
  set_time_limit(120s)
  whole = open_page(earlier: labeled_save)
  expect caption(whole) == "The Tollhouse: 5 of 12 bricks laid" and notices(whole) == []
  shown = catalog_shown(whole)
  (shed, tollhouse, order) = ("The Potting Shed", "The Tollhouse", "Special Order")
  for (name, garbled, kept) in [
    (`"sheets"`, `"sheetz"`, [order, shed]),
    (`"order"`, `"ordex"`, [tollhouse, shed]),
    (`"built"`, `"builx"`, [tollhouse, order]),
    (`["shed"]`, `["shex"]`, [tollhouse, order]),
    (`"tollhouse":{`, `"tollhouze":{`, [order, shed]),
  ] {
    tab = open_page(earlier: labeled_save.replace(name, garbled))
    expect notices(tab) == [part_lost]
    left = catalog_shown(tab)
    for house in kept { expect left.get(house) == shown[house] }
  }
}

// Looks in each place where a loss may be told.
fn is_told(tab: BrowserTab) -> Bool {
  for house in ["The Potting Shed", "The Tollhouse", "Special Order"] {
    if notices(tab) != [] { return true }
    tab.click("Catalog")
    if tab.screen().contains(order_lost_in_catalog) { return true }
    tab.click(if tab.is_visible("Open {house}") { "Open {house}" } else { "Close" })
  }

  if notices(tab) != [] { return true }
  go_to_board(tab)
  notices(tab) != []
}

test "whichever name is garbled, under whichever key, the player is told" {
  set_time_limit(10m)
  start = open_page(earlier: labeled_save, draft: kiosk)
  start.visit(link_to(numbered_kiosk(1)))
  take_hint(start)
  stored = all_stored(start)
  start.close()
  expect not is_told(open_page(stored: stored, browser: "whole"))

  var untold = List<Text>()
  for key, text in stored {
    // The tests of saving/entries.stet try each place that a name comes in, and this tries the
    // last.
    for name, garbled in Map.of(garbled_names(text), it => it) {
      var damaged = copy stored
      damaged[key] = garbled
      tab = open_page(stored: damaged)
      if not is_told(tab) { untold.push("{name} in {key}") }
      tab.close()
    }
  }

  expect untold == []
}

test "the player is told of a house whose key, or whose name under that key, has become another" {
  start = open_tab("/")
  take_hint(start)
  var stored = all_stored(start)
  share = stored.swap_remove(key_of("shed")) else panic("it was saved")
  (key, name) = each(("shex", "shed"), ("shex", "shex"), ("inn", "shed"), ("shed", "inn"))
  stored[key_of(key)] = share.replace("shed", name)
  expect notices(open_page(stored: stored, browser: "other")) != []
}
