import json
import test_tabs { BrowserTab, open_tab }
import ./design/drafts { kiosk }
import ./designer { draft_key }
import ./mail/presents { link_to, numbered_kiosk }
import ./player {
  all_stored, caption, catalog_shown, garbled_names, key_of, labeled_save, notices, open_save,
  open_stored, part_lost, take_hint,
}

with test_tabs

test "a garbled name is told as the page opens, and the rest is kept" {
  set_time_limit(120s)
  whole = open_save(labeled_save)
  expect caption(whole) == "The Tollhouse: 5 of 12 bricks laid" and notices(whole) == []
  shown = catalog_shown(whole)
  (shed, tollhouse, order) = ("The Potting Shed", "The Tollhouse", "Special Order")
  for (name, garbled, kept) in [
    (`"sheets"`, `"sheetz"`, [order, shed]),
    (`"order"`, `"ordex"`, [tollhouse, shed]),
    (`"built"`, `"builx"`, [tollhouse, order]),
    (`["shed"]`, `["shex"]`, [tollhouse, order]),
    (`"tollhouse":{`, `"tollhouze":{`, [order, shed]),
  ] {
    tab = open_save(labeled_save.replace(name, garbled))
    expect notices(tab) == [part_lost]
    left = catalog_shown(tab)
    for house in kept { expect left.get(house) == shown[house] }
  }
}

// Looks in each place where a loss may be told.
fn is_told(tab: BrowserTab) -> Bool {
  for house in ["The Potting Shed", "The Tollhouse", "Special Order"] {
    if notices(tab) != [] { return true }
    tab.click("Catalog")
    if tab.screen().contains("Your last order can't be built.") { return true }
    tab.click(if tab.is_visible("Open {house}") { "Open {house}" } else { "Close" })
  }

  if notices(tab) != [] { return true }
  for button in ["Catalog", "Drawing board"] { tab.click(button) }
  notices(tab) != []
}

test "whichever name is garbled, under whichever key, the player is told" {
  set_time_limit(10m)
  start = open_save(labeled_save)
  start.store(:local, draft_key, json.encode(kiosk))
  start.visit(link_to(numbered_kiosk(1)))
  take_hint(start)
  stored = all_stored(start)
  start.close()
  expect not is_told(open_stored(stored, browser: "whole"))

  var untold = List<Text>()
  for key, text in stored {
    // The tests of saves.stet try each place that a name comes in, and this tries the last.
    for name, garbled in Map.of(garbled_names(text), it => it) {
      var damaged = copy stored
      damaged[key] = garbled
      tab = open_stored(damaged)
      if not is_told(tab) { untold.push("{name} in {key}") }
      tab.close()
    }
  }

  expect untold == []
}

test "so is a house whose key, or whose name under that key, has become another" {
  start = open_tab("/")
  take_hint(start)
  var stored = all_stored(start)
  share = stored.swap_remove(key_of("shed")) else panic("it was saved")
  (key, name) = each(("shex", "shed"), ("shex", "shex"), ("inn", "shed"), ("shed", "inn"))
  stored[key_of(key)] = share.replace("shed", name)
  expect notices(open_stored(stored, browser: "other")) != []
}
