// Passing on a house that's in the player's catalog, with new words on its postcard.
import ../saves { Saved }
import ../works/catalog { House, houses }
import ../works/orders { order_id }
import ./gifts { Gift, Words, gift_has_an_id_of_its_own }
import ./links { link_reads_back, pack, unpack }

pub fn pass_on(saved: Saved, house: House, words: Words) -> Gift? {
  claim (result is not none) == words.can_be_mailed()

  if not words.can_be_mailed() { return none }

  // A damaged save could have a gift under some other house's id.
  if saved.gifts.get(house.id) is some(got) and got.id() == house.id {
    return Gift { ..got, words }
  }

  model = if house.id == order_id and saved.order is some(order) { order.model } else { house.id }
  Gift { words, model, slips: house.puzzle.slips }
}

spec fn is_the_order(saved: Saved, house: House) -> Bool {
  saved.order is some(order) and order.house() == house
}

spec fn is_from_friend(saved: Saved, house: House) -> Bool {
  saved.gifts.get(house.id) is some(got) and got.house() == house
}

// A link that opens gives the same roof, plan and slips, with just the new words. That of an order
// or a friend's house always opens.
pub proof fn link_gives_what_was_passed_on(saved: Saved, house: House, words: Words) {
  require houses.has(house) or is_the_order(saved, house) or is_from_friend(saved, house)
  claim if pass_on(saved, house, words) is some(sent) {
    unpack(pack(sent)) is some(received) and match received.house() {
      some(arrived) => arrived == House {
        ..house,
        id: received.id(),
        name: words.name,
        owner: words.sender,
        thanks: words.message,
      }
      none => houses.has(house)
    }
  }

  if pass_on(saved, house, words) is some(sent) { link_reads_back(sent) }
}

// Two players with the same order and gifts make the same link, whatever they've marked or built.
pub proof fn link_carries_no_marks(mine: Saved, theirs: Saved, house: House, words: Words) {
  require mine.order == theirs.order and mine.gifts == theirs.gifts
  claim pass_on(mine, house, words) == pass_on(theirs, house, words)
}

// So do two who got the same wall with different postcards.
pub proof fn link_carries_no_postcard(
  mine: Saved,
  my_house: House,
  theirs: Saved,
  their_house: House,
  words: Words,
) {
  require is_from_friend(mine, my_house) and is_from_friend(theirs, their_house)
  claim if mine.gifts.get(my_house.id) is some(my_gift)
      and theirs.gifts.get(their_house.id) is some(their_gift)
      and my_gift == Gift { ..their_gift, words: my_gift.words } {
    pass_on(mine, my_house, words) == pass_on(theirs, their_house, words)
  }
}
