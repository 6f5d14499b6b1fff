// A house as it goes from one player to another. It has the slips, but not the answer.
import ../design/draft { Draft }
import ../design/facade { Facade }
import ../design/verdict { judge }
import ../hints/deductions { reasoned_wall }
import ../hints/soundness { is_the_only_answer }
import ../wall/puzzle { Plan, Puzzle, Slip }
import ../works/catalog { House, Roof, houses }
import ../works/orders { is_well_packed, order_id }
import ./formats { FlatGift, flattened, read_link, link_reads_back, seal, write_link }

pub const longest_name = 40
pub const longest_message = 200
pub const friend_prefix = "friend-"

pub data Words { name: Text = "", sender: Text = "", message: Text = "" }

pub fn is_name(text: Str) -> Bool {
  text.char_count() <= longest_name
    and not text.is_blank()
    and not text.has('\n')
    and not text.has('\r')
}

pub fn is_message(text: Str) -> Bool { text.char_count() <= longest_message }

pub fn Words.can_be_mailed(self) -> Bool {
  is_name(@name) and is_name(@sender) and is_message(@message)
}

// A facade is always a rectangle, but the catalog has towers and wings. So a house that wasn't
// drawn on the board is modeled on one of the catalog's, by its id, and has that one's plan and
// roof.
pub type Front = drawn(Facade) | modeled(Text)

pub data Gift { words: Words, front: Front, slips: List<Slip> }

pub Gift is StandIn {
  fn stand_in(self) -> FlatGift { flattened(self) }
  fn from_stand_in(take flat: FlatGift) -> Gift? { flat.gift() }
}

// This is none if the catalog has no such model.
pub fn Gift.plan_and_roof(self) -> (Plan, Roof)? {
  match @front {
    :drawn(facade) => (facade.plan(), facade.roof)
    :modeled(id) => {
      model = try houses.first_where(house => house.id == id)
      (model.puzzle.plan, model.roof)
    }
  }
}

pub fn wrap(draft: Draft, words: Words) -> Gift? {
  claim (result is not none) == (judge(draft) == :ready and words.can_be_mailed())

  if judge(draft) != :ready or not words.can_be_mailed() { return none }
  Gift { words, front: :drawn(draft.facade), slips: draft.puzzle().slips }
}

pub fn Gift.id(self) -> Text { friend_prefix + seal(self) }

// So nothing that's saved for a friend's house can be mistaken for another house's.
pub proof fn gift_has_an_id_of_its_own(gift: Gift) {
  claim gift.id() != order_id and every house in houses { gift.id() != house.id }
}

// A link or a save could hold anything, so this is none unless it could have been mailed.
pub fn Gift.house(self) -> House? {
  claim if result is some(house) {
    house.id == @id()
      and Words { name: house.name, sender: house.owner, message: house.thanks } == @words
      and @plan_and_roof() == some((house.puzzle.plan, house.roof))
      and house.puzzle.slips == @slips
  }

  claim if result is some(house) {
    reasoned_wall(house.puzzle) is some(wall) and is_the_only_answer(wall, house.puzzle)
  }

  (plan, roof) = try @plan_and_roof()
  puzzle = Puzzle { plan, slips: @slips }

  // The board sorts each slip, but a special order is accepted with its lengths in any order.
  is_in_order =
    @front is :modeled(_) or @slips.all(slip => slip.others == slip.others.sorted().reversed())
  is_sound = @words.can_be_mailed() and is_well_packed(puzzle) and is_in_order
  if not is_sound or reasoned_wall(puzzle) is none { return none }
  House { id: @id(), name: @words.name, roof, owner: @words.sender, thanks: @words.message, puzzle }
}

// A link that opens gives the house that was mailed, word for word. Its one answer is the
// designer's wall, and hints can reach it.
pub proof fn link_gives_what_was_mailed(draft: Draft, words: Words) {
  claim if wrap(draft, words) is some(sent)
      and read_link(write_link(sent)) is some(received)
      and received.house() is some(house) {
    house.name == words.name
      and house.owner == words.sender
      and house.thanks == words.message
      and house.roof == draft.facade.roof
      and house.puzzle == draft.puzzle()
      and is_the_only_answer(draft.wall(), house.puzzle)
      and reasoned_wall(house.puzzle) is not none
  }

  if wrap(draft, words) is some(sent) { link_reads_back(sent) }
}
