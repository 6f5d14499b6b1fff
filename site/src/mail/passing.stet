// Passing on a house that's in the player's catalog, with new words on its postcard.
import ../saving/saves { Saved }
import ../works/catalog { House, houses }
import ../works/orders { order_id }
import ./formats { link_reads_back, write_link, read_link }
import ./gifts { Gift, Words }

pub fn pass_on(saved: Saved, house: House, words: Words) -> Gift? {
  claim (result is not none) == words.can_be_mailed()
  claim if result is some(gift) and is_at_hand(saved, house) {
    gift.words == words
      and gift.plan_and_roof() == some((house.puzzle.plan, house.roof))
      and gift.slips == house.puzzle.slips
  }

  if not words.can_be_mailed() { return none }

  // A damaged save could have a gift under some other house's id.
  if saved.gifts.get(house.id) is some(got) and got.id() == house.id {
    return Gift { ..got, words }
  }

  model = if house.id == order_id and saved.order is some(order) { order.model } else { house.id }
  Gift { words, front: :modeled(model), slips: house.puzzle.slips }
}

spec fn is_the_order(saved: Saved, house: House) -> Bool {
  saved.order is some(order) and order.house() == house
}

spec fn is_from_friend(saved: Saved, house: House) -> Bool {
  saved.gifts.get(house.id) is some(got) and got.house() == house
}

spec fn is_at_hand(saved: Saved, house: House) -> Bool {
  houses.has(house) or is_the_order(saved, house) or is_from_friend(saved, house)
}

// A link that opens gives the same roof, plan and slips, with just the new words.
pub proof fn link_gives_what_was_passed_on(saved: Saved, house: House, words: Words) {
  require is_at_hand(saved, house)
  claim if pass_on(saved, house, words) is some(sent)
      and read_link(write_link(sent)) is some(received)
      and received.house() is some(arrived) {
    arrived.name == words.name
      and arrived.owner == words.sender
      and arrived.thanks == words.message
      and arrived.roof == house.roof
      and arrived.puzzle == house.puzzle
  }

  if pass_on(saved, house, words) is some(sent) { link_reads_back(sent) }
}

// The link for an order or a friend's house does open. The twelve are each tested.
pub proof fn passed_on_house_opens(saved: Saved, house: House, words: Words) {
  require is_the_order(saved, house) or is_from_friend(saved, house)
  claim if pass_on(saved, house, words) is some(sent) {
    if sent.house() returns arrived { arrived is not none }
  }
}

// Two players with the same order and gifts make the same link, whatever they've marked or built.
pub proof fn link_carries_no_marks(mine: Saved, theirs: Saved, house: House, words: Words) {
  require mine.order == theirs.order and mine.gifts == theirs.gifts
  claim pass_on(mine, house, words) == pass_on(theirs, house, words)
}

// So do two who got the same wall with different postcards.
pub proof fn link_carries_no_postcard(
  mine: Saved,
  my_house: House,
  theirs: Saved,
  their_house: House,
  words: Words,
) {
  require is_from_friend(mine, my_house) and is_from_friend(theirs, their_house)
  claim if mine.gifts.get(my_house.id) is some(my_gift)
      and theirs.gifts.get(their_house.id) is some(their_gift)
      and my_gift == Gift { ..their_gift, words: my_gift.words } {
    pass_on(mine, my_house, words) == pass_on(theirs, their_house, words)
  }
}
