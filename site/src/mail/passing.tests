import ../works/orders { Order }
import ../works/packed { each_packed_model }
import ./formats { bytes_of }
import ./presents { anns_chapel, zoes_kiosk }

const bens_words = Words { name: "Try this", sender: "Ben", message: "Your turn" }

fn expect_to_arrive(saved: Saved, house: House) {
  sent = pass_on(saved, house, bens_words) else panic("the words can be mailed")
  arrived = read_link(write_link(sent))?.house() else panic("the link opens")
  expect arrived.puzzle == house.puzzle and arrived.roof == house.roof and arrived.id != house.id
  expect [arrived.name, arrived.owner, arrived.thanks] == ["Try this", "Ben", "Your turn"]
  expect [house.owner, house.thanks, house.id].all(it => {
    sent.front == :modeled(it) or not bytes_of(sent).contains(it)
  })
}

test "each of the twelve arrives as it is in the catalog, towers and all" {
  expect_to_arrive(Saved {}, houses[each(0..12)])
}

test "an order on any of the workshop's plans arrives as it was packed" {
  set_time_limit(120s)
  (model, puzzle) = each_packed_model()
  order = Order { model, slips: puzzle.slips }
  expect_to_arrive(Saved { order }, order.house() else panic("it's accepted"))
}

test "a saved order arrives as it was, even if its lengths aren't sorted" {
  var order = Order { model: "shed", slips: houses[0].puzzle.slips }
  order.slips[2].others = [1, 2, 2]
  expect_to_arrive(Saved { order }, order.house() else panic("it's accepted"))
}

test "a friend's house arrives as it was, whether it was drawn or passed on" {
  got = each(zoes_kiosk, anns_chapel)
  var saved = Saved {}
  saved.gifts[got.id()] = got
  expect_to_arrive(saved, got.house() else panic("it's sound"))
}

test "neither the order nor a gift under the wrong id goes in the Shed's place" {
  var saved = Saved { order: Order { model: "chapel", slips: anns_chapel.slips } }
  saved.gifts["shed"] = zoes_kiosk
  expect_to_arrive(saved, houses[0])
}

test "a house isn't passed on with words that the board wouldn't mail" {
  words = each(
    Words { ..bens_words, name: "a".repeat(41) },
    Words { ..bens_words, sender: " " },
    Words { ..bens_words, message: "a".repeat(201) },
  )
  expect pass_on(Saved {}, houses[0], words) is none
}
