// Lost work. Damage is what's wrong with a stored text, a loss is what that has cost the player,
// and a notice tells them of a loss.
import ../design/facade { Facade }
import ../mail/gifts { Gift, Words }
import ../wall/puzzle { Plan, Puzzle }
import ../wall/sheet { Sheet }
import ../works/orders { Order }
import ./saves { Saved }

pub type Loss =
  | part_of_save
  | whole_save
  | unreadable_wall
  | misfit_wall
  | order
  | one_gift
  | several_gifts
  | part_of_draft
  | whole_draft

// What's said beside the wall or the draft.
pub table notice_of(loss: Loss) -> Str {
  :part_of_save    => "Part of your saved work couldn't be read. The rest has been kept."
  :whole_save      => "Your saved walls couldn't be read, so every house starts afresh."
  :unreadable_wall => "Your saved wall couldn't be read, so this house starts afresh."
  :misfit_wall     => "Your saved wall doesn't fit this house, so it starts afresh."
  :order           => "Your special order can't be built, so it's no longer in the catalog."
  :one_gift        => "A friend's house couldn't be read. Open its link again, or throw it out in the catalog."
  :several_gifts   => "Some friends' houses couldn't be read. Open their links again, or throw them out in the catalog."
  :part_of_draft   => "Part of your saved draft couldn't be read. The rest has been kept."
  :whole_draft     => "Your saved draft couldn't be read, so the board starts afresh."
}

// What the catalog says, where it would have offered what was lost.
pub table catalog_notice_of(loss: Loss) -> Str {
  :order         => "Your last order can't be built. Send for another."
  :one_gift      => "This house couldn't be read. Its link will bring it back."
  :part_of_draft => "Part of your saved draft couldn't be read."
  :whole_draft   => "Your saved draft couldn't be read. Draw another."
  else           => notice_of(loss)
}

// These stand in for what couldn't be read, and are saved in its place, so that the player can
// still be told on a later visit. The sheet fits no house, and the others can't be built.
pub const lost_sheet = Sheet(Puzzle { plan: Plan { rows: [] }, slips: [] })
pub const lost_order = Order { model: "", slips: [] }
pub const lost_gift = Gift { words: Words {}, front: :drawn(Facade(4, 3, :gable)), slips: [] }

// Whether any work is left in a save that's been salvaged.
pub fn has_work(saved: Saved) -> Bool {
  saved.sheets.any((_, sheet) => sheet != lost_sheet)
    or (saved.order is some(order) and order != lost_order)
    or not saved.gifts.is_empty()
    or not saved.built.is_empty()
}
