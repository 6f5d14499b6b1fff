// The player's work on every house, and the changes that are made to it. entries.stet and
// shares.stet say how it's stored.
import ../mail/formats { seal_size }
import ../mail/gifts { Gift, friend_prefix }
import ../wall/rules { is_rebuilt }
import ../wall/sheet { Sheet }
import ../works/catalog { House, houses }
import ../works/orders { Order, order_id }

pub const most_gifts = 20

// Houses are known here by their ids. `built` has those that have ever been finished, and `gifts`
// those from friends.
pub data Saved {
  sheets: Map<Text, Sheet> = Map(),
  order: Order? = none,
  built: Set<Text> = Set(),
  gifts: Map<Text, Gift> = Map(),
}

pub fn is_friends_id(id: Str) -> Bool {
  id.strip_prefix(friend_prefix) is some(seal)
    and seal.size == seal_size
    and seal.bytes.all(byte => byte is '0'..='9' | 'a'..='f')
}

pub fn is_house_id(id: Str) -> Bool {
  id == order_id or houses.any(house => house.id == id) or is_friends_id(id)
}

// A saved sheet is passed over if it was made for some other wall.
pub fn Saved.sheet_of(self, house: House) -> Sheet {
  if @sheets.get(house.id) is some(sheet) and sheet.fits(house.puzzle) { return sheet }
  Sheet(house.puzzle)
}

fn finishes(sheet: Sheet, house: House) -> Bool {
  sheet.fits(house.puzzle) and is_rebuilt(house.puzzle, sheet.laid_bricks(house.puzzle.plan))
}

pub fn Saved.is_finished(self, house: House) -> Bool {
  @sheets.get(house.id) is some(sheet) and finishes(sheet, house)
}

// An older save has finished walls, but no labels.
pub fn Saved.is_built(self, house: House) -> Bool { @built.has(house.id) or @is_finished(house) }

pub fn Saved.put_sheet(edit self, house: House, sheet: Sheet) {
  claim @sheets.get(house.id) == sheet and @order == old @order
  claim every id: Text { id == house.id or is_untouched(old self, self, id) }

  // It has a label if it was built before, or is finished now.
  claim @built.has(house.id) == ((old self).is_built(house) or finishes(sheet, house))

  if @is_built(house) or finishes(sheet, house) { @built.add(house.id) }
  @sheets[house.id] = sheet
}

pub fn Saved.replace_order(edit self, order: Order) {
  claim @order == order and not @sheets.has(order_id) and not @built.has(order_id)
  claim every id: Text { id == order_id or is_untouched(old self, self, id) }

  @order = order
  @sheets.retain((id, _) => id != order_id)
  _ = @built.swap_remove(order_id)
}

// A gift that's been altered in the save no longer matches its id, and is passed over.
pub fn friends_houses(kept: Map<Text, Gift>) -> List<House> {
  var found = List<House>()
  for id, gift in kept {
    if gift.house() is some(house) and house.id == id { found.push(house) }
  }

  found
}

// The friends' houses that have left a gift or a wall in the save, whether or not they can be read.
pub fn Saved.friends_ids(self) -> List<Text> {
  Set.of(@gifts.keys() + @sheets.keys().filter(id => id.starts_with(friend_prefix))).keys()
}

// Whether a house has the same wall, the same label and the same gift in both saves.
pub spec fn is_untouched(before: Saved, after: Saved, id: Str) -> Bool {
  after.sheets.get(id) == before.sheets.get(id)
    and after.built.has(id) == before.built.has(id)
    and after.gifts.get(id) == before.gifts.get(id)
}

pub data NoRoom {}

// `house` is the gift's. It gets a bare wall at once, since a few are finished by their stamps.
// Links that compete for the last place may all get it, so there can be too many houses already.
pub fn Saved.take_in(edit self, gift: Gift, house: House) {
  spec at_hand = old friends_houses(@gifts)
  claim fails == (at_hand.size >= most_gifts and every it in at_hand { it.id != house.id })
  claim if fails { identical(self, old self) } else { @gifts.get(house.id) == gift }
  claim if succeeds and not old @sheets.has(house.id) {
    @sheets.get(house.id) == Sheet(house.puzzle)
  }

  // A link costs nothing, not even the work on its own house.
  claim @order == old @order and @built == old @built
  claim every id, sheet in old @sheets { @sheets.get(id) == sheet }
  claim every id: Text { id == house.id or is_untouched(old self, self, id) }

  kept = friends_houses(@gifts)
  if kept.size >= most_gifts and kept.all(it => it.id != house.id) { fail NoRoom {} }
  @gifts[house.id] = gift
  if not @sheets.has(house.id) { @sheets[house.id] = Sheet(house.puzzle) }
}

pub fn Saved.throw_out(edit self, id: Str) {
  claim not @gifts.has(id) and not @sheets.has(id) and not @built.has(id) and @order == old @order
  claim every other: Text { other == id or is_untouched(old self, self, other) }

  @gifts.retain((other, _) => other != id)
  @sheets.retain((other, _) => other != id)
  _ = @built.swap_remove(id)
}
