import test_tabs { open_tab }
import ../mail/presents { link_to, numbered_kiosk }
import ../testing/damage { notices }
import ../testing/designer { go_to_board, standing }
import ../testing/mason { caption, take_hint }
import ../testing/old_saves { keyed_save }
import ../testing/shopper { choose, friends }
import ../testing/visitor { all_stored, key_of, open_page, stored_share }

with test_tabs

test "play goes on when the browser can't save" {
  tab = open_tab("/")
  tab.set_storage_full(true)
  take_hint(tab)
  take_hint(tab)
  expect caption(tab) == "The Potting Shed: 2 of 8 bricks laid"
}

test "work that couldn't be saved is told of, and is saved once there's room" {
  tab = open_tab("/")
  tab.set_storage_full(true)
  take_hint(tab)
  choose(tab, "The Tollhouse")
  expect tab.is_visible("Your changes couldn't be saved on this device.")
  tab.set_storage_full(false)
  take_hint(tab)
  expect not tab.is_visible("Your changes couldn't be saved on this device.")
  tab.reload()
  expect caption(tab).starts_with("The Tollhouse")
  choose(tab, "The Potting Shed")
  expect caption(tab) == "The Potting Shed: 1 of 8 bricks laid"
}

test "a tab that has missed another's work catches up when it next saves" {
  (tab, other) = (open_tab("/"), open_tab("/", browser: "other"))
  take_hint(other)
  tab.store(:local, key_of("shed"), stored_share(other, "shed"), is_heard: false)
  choose(tab, "The Tollhouse")
  take_hint(tab)
  choose(tab, "The Potting Shed")
  expect caption(tab) == "The Potting Shed: 1 of 8 bricks laid"
}

test "a save with a key for each house opens whole" {
  tab = open_page(stored: keyed_save())
  expect caption(tab) == "Kiosk 2: 2 of 8 bricks laid" and notices(tab) == []
  expect friends(tab) == ["Kiosk 5 from Ann", "Kiosk 2 from Ann"]
  choose(tab, "The Potting Shed")
  expect caption(tab) == "The Potting Shed: 1 of 8 bricks laid"
  go_to_board(tab)
  expect standing(tab).has("32 squares are bare.") and notices(tab) == []
}

test "the same steps store the same texts, under the same keys, as they always have" {
  tab = open_tab("/")
  take_hint(tab)
  for number in [5, 2] { tab.visit(link_to(numbered_kiosk(number))) }
  take_hint(tab)
  go_to_board(tab)
  tab.type("Width", "8")
  tab.click("Back to building")
  expect all_stored(tab) == keyed_save()
}
