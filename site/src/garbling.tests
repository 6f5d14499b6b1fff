import test_tabs { BrowserTab, open_tab }
import ./design/drafts { kiosk }
import ./mail/presents { link_to, numbered_kiosk }
import ./testing/damage { garbled_names, notices, order_lost_in_catalog, part_lost }
import ./testing/designer { go_to_board }
import ./testing/mason { caption, take_hint }
import ./testing/old_saves { labeled_save }
import ./testing/shopper { catalog_shown }
import ./testing/visitor { all_stored, key_of, open_page }

with test_tabs

test "a garbled name is told as the page opens, and the rest is kept" {
  set_time_limit(120s)
  whole = open_page(earlier: labeled_save)
  expect caption(whole) == "The Tollhouse: 5 of 12 bricks laid" and notices(whole) == []
  shown = catalog_shown(whole)
  (shed, tollhouse, order) = ("The Potting Shed", "The Tollhouse", "Special Order")
  for (name, garbled, kept) in [
    (`"sheets"`, `"sheetz"`, [order, shed]),
    (`"order"`, `"ordex"`, [tollhouse, shed]),
    (`"built"`, `"builx"`, [tollhouse, order]),
    (`["shed"]`, `["shex"]`, [tollhouse, order]),
    (`"tollhouse":{`, `"tollhouze":{`, [order, shed]),
  ] {
    tab = open_page(earlier: labeled_save.replace(name, garbled))
    expect notices(tab) == [part_lost]
    left = catalog_shown(tab)
    for house in kept { expect left.get(house) == shown[house] }
  }
}

// Looks in each place where a loss may be told.
fn is_told(tab: BrowserTab) -> Bool {
  for house in ["The Potting Shed", "The Tollhouse", "Special Order"] {
    if notices(tab) != [] { return true }
    tab.click("Catalog")
    if tab.screen().contains(order_lost_in_catalog) { return true }
    tab.click(if tab.is_visible("Open {house}") { "Open {house}" } else { "Close" })
  }

  if notices(tab) != [] { return true }
  go_to_board(tab)
  notices(tab) != []
}

test "whichever name is garbled, under whichever key, the player is told" {
  set_time_limit(10m)
  start = open_page(earlier: labeled_save, draft: kiosk)
  start.visit(link_to(numbered_kiosk(1)))
  take_hint(start)
  stored = all_stored(start)
  start.close()
  expect not is_told(open_page(stored: stored, browser: "whole"))

  var untold = List<Text>()
  for key, text in stored {
    // The tests of saves.stet try each place that a name comes in, and this tries the last.
    for name, garbled in Map.of(garbled_names(text), it => it) {
      var damaged = copy stored
      damaged[key] = garbled
      tab = open_page(stored: damaged)
      if not is_told(tab) { untold.push("{name} in {key}") }
      tab.close()
    }
  }

  expect untold == []
}

test "so is a house whose key, or whose name under that key, has become another" {
  start = open_tab("/")
  take_hint(start)
  var stored = all_stored(start)
  share = stored.swap_remove(key_of("shed")) else panic("it was saved")
  (key, name) = each(("shex", "shed"), ("shex", "shex"), ("inn", "shed"), ("shed", "inn"))
  stored[key_of(key)] = share.replace("shed", name)
  expect notices(open_page(stored: stored, browser: "other")) != []
}
