import test_tabs { css }
import ../mail/presents { link_to, zoes_kiosk, zoes_words }
import ../testing/damage { notices }
import ../testing/mason { caption, clear_wall }
import ../testing/old_saves { first_save, gifted_save }
import ../testing/shopper { choose, friends, label_of, throw_house_out }
import ../testing/visitor { notes_key, open_page }

with test_tabs

test "a save from before the labels opens whole, and its finished wall counts as built" {
  tab = open_page(earlier: first_save)
  expect caption(tab) == "The Potting Shed: 8 of 8 bricks laid" and notices(tab) == []
  clear_wall(tab)
  tab.reload()
  expect label_of(tab, "shed") == "Built"
  choose(tab, "The Tollhouse")
  expect caption(tab) == "The Tollhouse: 2 of 12 bricks laid" and notices(tab) == []
  choose(tab, "Special Order")
  expect caption(tab) == "Special Order: 2 of 16 bricks laid" and notices(tab) == []
}

test "friends' houses from an earlier save open whole, and their links still lead to them" {
  tab = open_page(earlier: gifted_save)
  expect caption(tab) == "Kiosk 1: 2 of 8 bricks laid" and notices(tab) == []
  tab.visit(link_to(zoes_kiosk))
  expect tab.texts(css(".postcard p")) == [zoes_words.message, "— 美咲"]
  expect friends(tab) == ["Zoë's Kiosk from 美咲", "Kiosk 1 from Ann"]
}

test "a house from an earlier save stays thrown out, and its link brings it back bare" {
  tab = open_page(earlier: gifted_save)
  throw_house_out(tab, "Zoë's Kiosk")
  tab.reload()
  expect friends(tab) == ["Kiosk 1 from Ann"] and notices(tab) == []
  tab.visit(link_to(zoes_kiosk))
  expect tab.is_disabled("Start over") and label_of(tab, zoes_kiosk.id()) == "8 bricks in 3 parcels"
}

test "of the walls in a save from before the labels, just the finished one has its label noted" {
  tab = open_page(earlier: first_save)
  choose(tab, "The Tollhouse")
  expect tab.stored(:local, notes_key) == `{"arrivals":[],"built":["shed"],"told":[]}`
}
