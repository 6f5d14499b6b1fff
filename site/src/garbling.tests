import test_tabs
import ./player { caption, catalog_shown, labeled_save, notices, open_save, part_lost }

with test_tabs

test "a garbled name is told as the page opens, and the rest is kept" {
  set_time_limit(120s)
  whole = open_save(labeled_save)
  expect caption(whole) == "The Tollhouse: 5 of 12 bricks laid" and notices(whole) == []
  shown = catalog_shown(whole)
  (shed, tollhouse, order) = ("The Potting Shed", "The Tollhouse", "Special Order")
  for (name, garbled, kept) in [
    (`"sheets"`, `"sheetz"`, [order, shed]),
    (`"order"`, `"ordex"`, [tollhouse, shed]),
    (`"built"`, `"builx"`, [tollhouse, order]),
    (`["shed"]`, `["shex"]`, [tollhouse, order]),
    (`"tollhouse":{`, `"tollhouze":{`, [order, shed]),
  ] {
    tab = open_save(labeled_save.replace(name, garbled))
    expect notices(tab) == [part_lost]
    left = catalog_shown(tab)
    for house in kept { expect left.get(house) == shown[house] }
  }
}
