// Saving when storage is full, and opening what earlier versions of the page saved.
import test_tabs { css, open_tab }
import ./mail/presents { link_to, numbered_kiosk, zoes_kiosk, zoes_words }
import ./testing/damage { notices }
import ./testing/designer { go_to_board, standing }
import ./testing/mason { caption, clear_wall, take_hint }
import ./testing/old_saves { first_save, gifted_save, keyed_save }
import ./testing/shopper { choose, friends, label_of, throw_out }
import ./testing/visitor { all_stored, key_of, open_page, stored_share }

with test_tabs

test "play goes on when the browser can't save" {
  tab = open_tab("/")
  tab.set_storage_full(true)
  take_hint(tab)
  take_hint(tab)
  expect caption(tab) == "The Potting Shed: 2 of 8 bricks laid"
}

test "work that couldn't be saved is told of, and is saved once there's room" {
  tab = open_tab("/")
  tab.set_storage_full(true)
  take_hint(tab)
  choose(tab, "The Tollhouse")
  expect tab.is_visible("Your changes couldn't be saved on this device.")
  tab.set_storage_full(false)
  take_hint(tab)
  expect not tab.is_visible("Your changes couldn't be saved on this device.")
  tab.reload()
  expect caption(tab).starts_with("The Tollhouse")
  choose(tab, "The Potting Shed")
  expect caption(tab) == "The Potting Shed: 1 of 8 bricks laid"
}

test "a tab that has missed another's work catches up when it next saves" {
  (tab, other) = (open_tab("/"), open_tab("/", browser: "other"))
  take_hint(other)
  tab.store(:local, key_of("shed"), stored_share(other, "shed"), is_heard: false)
  choose(tab, "The Tollhouse")
  take_hint(tab)
  choose(tab, "The Potting Shed")
  expect caption(tab) == "The Potting Shed: 1 of 8 bricks laid"
}

test "a save from before the labels opens whole, and its finished wall counts as built" {
  tab = open_page(earlier: first_save)
  expect caption(tab) == "The Potting Shed: 8 of 8 bricks laid" and notices(tab) == []
  clear_wall(tab)
  tab.reload()
  expect label_of(tab, "shed") == "Built"
  choose(tab, "The Tollhouse")
  expect caption(tab) == "The Tollhouse: 2 of 12 bricks laid" and notices(tab) == []
  choose(tab, "Special Order")
  expect caption(tab) == "Special Order: 2 of 16 bricks laid" and notices(tab) == []
}

test "friends' houses from an earlier save open whole, and their links still lead to them" {
  tab = open_page(earlier: gifted_save)
  expect caption(tab) == "Kiosk 1: 2 of 8 bricks laid" and notices(tab) == []
  tab.visit(link_to(zoes_kiosk))
  expect tab.texts(css(".postcard p")) == [zoes_words.message, "— 美咲"]
  expect friends(tab) == ["Zoë's Kiosk from 美咲", "Kiosk 1 from Ann"]
}

test "a house from an earlier save stays thrown out, and its link brings it back bare" {
  tab = open_page(earlier: gifted_save)
  throw_out(tab, "Zoë's Kiosk")
  tab.reload()
  expect friends(tab) == ["Kiosk 1 from Ann"] and notices(tab) == []
  tab.visit(link_to(zoes_kiosk))
  expect tab.is_disabled("Start over") and label_of(tab, zoes_kiosk.id()) == "8 bricks in 3 parcels"
}

test "a save with a key for each house opens whole" {
  tab = open_page(stored: keyed_save())
  expect caption(tab) == "Kiosk 2: 2 of 8 bricks laid" and notices(tab) == []
  expect friends(tab) == ["Kiosk 5 from Ann", "Kiosk 2 from Ann"]
  choose(tab, "The Potting Shed")
  expect caption(tab) == "The Potting Shed: 1 of 8 bricks laid"
  go_to_board(tab)
  expect standing(tab).has("32 squares are bare.") and notices(tab) == []
}

test "the same steps store the same texts, under the same keys, as they always have" {
  tab = open_tab("/")
  take_hint(tab)
  for number in [5, 2] { tab.visit(link_to(numbered_kiosk(number))) }
  take_hint(tab)
  go_to_board(tab)
  tab.type("Width", "8")
  tab.click("Back to building")
  expect all_stored(tab) == keyed_save()
}
