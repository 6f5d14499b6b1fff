// A house as it goes from one player to another. It has the slips, but not the answer.
import bytes { Bytes }
import codec
import json { Json }
import sha256
import ../design/draft { Draft }
import ../design/facade { Facade }
import ../design/verdict { judge }
import ../hints/deductions { reasoned_wall }
import ../hints/soundness { is_the_only_answer }
import ../wall/puzzle { Plan, Puzzle, Slip }
import ../works/catalog { House, Roof, houses }
import ../works/orders { is_well_packed, order_id }

pub const longest_name = 40
pub const longest_message = 200
pub const seal_size = 32
pub const friend_prefix = "friend-"

pub data Words { name: Text = "", sender: Text = "", message: Text = "" }

pub fn is_name(text: Str) -> Bool {
  text.char_count() <= longest_name
    and not text.is_blank()
    and not text.has('\n')
    and not text.has('\r')
}

pub fn is_message(text: Str) -> Bool { text.char_count() <= longest_message }

pub fn Words.can_be_mailed(self) -> Bool {
  is_name(@name) and is_name(@sender) and is_message(@message)
}

// A facade is always a rectangle, but the catalog has towers and wings. So a house that wasn't
// drawn on the board has a `model` instead, which is the id of the house whose plan and roof it
// has.
pub data Gift { words: Words, facade: Facade? = none, model: Text? = none, slips: List<Slip> }
  where (facade is none) != (model is none)

pub Gift is Json, Bytes

// A gift with a facade is written as this, as it was before there were models.
pub data DrawnGift { words: Words, facade: Facade, slips: List<Slip> }
pub DrawnGift is Bytes

// Links and ids are made from these bytes, so any change to either type would spoil the old ones.
pub fn Gift.encoded(self) -> List<u8> {
  facade = @facade else return bytes.encode(self)
  bytes.encode(DrawnGift { words: @words, facade, slips: @slips })
}

// This is none if the catalog has no such model.
pub fn Gift.plan_and_roof(self) -> (Plan, Roof)? {
  if @facade is some(facade) { return (facade.plan(), facade.roof) }
  model = try houses.first_where(house => house.id == @model)
  (model.puzzle.plan, model.roof)
}

pub fn wrap(draft: Draft, words: Words) -> Gift? {
  claim (result is not none) == (judge(draft) == :ready and words.can_be_mailed())

  if judge(draft) != :ready or not words.can_be_mailed() { return none }
  Gift { words, facade: draft.facade, slips: draft.puzzle().slips }
}

// This differs for gifts that differ in anything, short of a clash in SHA-256.
pub fn Gift.seal(self) -> Text {
  claim result.size == seal_size

  codec.hex(sha256.sha256(@encoded())[..seal_size / 2])
}

pub fn Gift.id(self) -> Text { friend_prefix + @seal() }

// So nothing that's saved for a friend's house can be mistaken for another house's.
pub proof fn gift_has_an_id_of_its_own(gift: Gift) {
  claim gift.id() != order_id and every house in houses { gift.id() != house.id }
}

// A link or a save could hold anything, so this is none unless it could have been mailed.
pub fn Gift.house(self) -> House? {
  claim if result is some(house) {
    house.id == @id()
      and Words { name: house.name, sender: house.owner, message: house.thanks } == @words
      and @plan_and_roof() == some((house.puzzle.plan, house.roof))
      and house.puzzle.slips == @slips
  }

  claim if result is some(house) {
    reasoned_wall(house.puzzle) is some(wall) and is_the_only_answer(wall, house.puzzle)
  }

  (plan, roof) = try @plan_and_roof()
  puzzle = Puzzle { plan, slips: @slips }

  // The board sorts each slip, but a special order is accepted with its lengths in any order.
  is_in_order =
    @facade is none or @slips.all(slip => slip.others == slip.others.sorted().reversed())
  is_sound = @words.can_be_mailed() and is_well_packed(puzzle) and is_in_order
  if not is_sound or reasoned_wall(puzzle) is none { return none }
  House { id: @id(), name: @words.name, roof, owner: @words.sender, thanks: @words.message, puzzle }
}
