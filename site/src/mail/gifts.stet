// A house as it goes from one player to another. It has the slips, but not the answer.
import bytes { Bytes }
import codec
import json { Json }
import sha256
import ../design/draft { Draft }
import ../design/facade { Facade }
import ../design/verdict { judge }
import ../hints/deductions { reasoned_wall }
import ../hints/soundness { is_the_only_answer }
import ../wall/puzzle { Puzzle, Slip }
import ../works/catalog { House, houses }
import ../works/orders { is_well_packed, order_id }

pub const longest_name = 40
pub const longest_message = 200
pub const seal_size = 32
pub const friend_prefix = "friend-"

pub data Words { name: Text = "", sender: Text = "", message: Text = "" }

pub fn is_name(text: Str) -> Bool {
  text.char_count() <= longest_name
    and not text.is_blank()
    and not text.has('\n')
    and not text.has('\r')
}

pub fn is_message(text: Str) -> Bool { text.char_count() <= longest_message }

pub fn Words.can_be_mailed(self) -> Bool {
  is_name(@name) and is_name(@sender) and is_message(@message)
}

// Links and ids are made from a gift's bytes, so any change to this type would spoil the old ones.
pub data Gift { words: Words, facade: Facade, slips: List<Slip> }
pub Gift is Json, Bytes

pub fn wrap(draft: Draft, words: Words) -> Gift? {
  claim (result is not none) == (judge(draft) == :ready and words.can_be_mailed())

  if judge(draft) != :ready or not words.can_be_mailed() { return none }
  Gift { words, facade: draft.facade, slips: draft.puzzle().slips }
}

// This differs for gifts that differ in anything, short of a clash in SHA-256.
pub fn Gift.seal(self) -> Text {
  claim result.size == seal_size

  codec.hex(sha256.sha256(bytes.encode(self))[..seal_size / 2])
}

pub fn Gift.id(self) -> Text { friend_prefix + @seal() }

// So nothing that's saved for a friend's house can be mistaken for another house's.
pub proof fn gift_has_an_id_of_its_own(gift: Gift) {
  claim gift.id() != order_id and every house in houses { gift.id() != house.id }
}

// A link or a save could hold anything, so this is none unless the board would have mailed it.
pub fn Gift.house(self) -> House? {
  claim if result is some(house) {
    house.id == @id()
      and Words { name: house.name, sender: house.owner, message: house.thanks } == @words
      and house.roof == @facade.roof
      and house.puzzle == Puzzle { plan: @facade.plan(), slips: @slips }
  }

  claim if result is some(house) {
    reasoned_wall(house.puzzle) is some(wall) and is_the_only_answer(wall, house.puzzle)
  }

  puzzle = Puzzle { plan: @facade.plan(), slips: @slips }
  is_sound = @words.can_be_mailed()
    and is_well_packed(puzzle)
    and @slips.all(slip => slip.others == slip.others.sorted().reversed())
  if not is_sound or reasoned_wall(puzzle) is none { return none }
  House {
    id: @id(),
    name: @words.name,
    roof: @facade.roof,
    owner: @words.sender,
    thanks: @words.message,
    puzzle,
  }
}
