// What the browser keeps from one visit to the next.
import json { Json, RawJson }
import ./design/facade { Facade }
import ./mail/formats { seal_size }
import ./mail/gifts { Gift, Words, friend_prefix }
import ./wall/puzzle { Plan, Puzzle }
import ./wall/rules { is_rebuilt }
import ./wall/sheet { Sheet }
import ./works/catalog { House, houses }
import ./works/orders { Order, order_id }

pub const most_gifts = 20

// Houses are known here by their ids. `built` has those that have ever been finished, and `gifts`
// those from friends. `is_torn` says that this was pieced together from a save which may have held
// more.
pub data Saved {
  last_opened: Text = "",
  sheets: Map<Text, Sheet> = Map(),
  order: Order? = none,
  built: Set<Text> = Set(),
  gifts: Map<Text, Gift> = Map(),
  is_torn: Bool = false,
}

pub Saved is Json {
  is_saved = true
  skip is_torn
}

// These are saved in place of what couldn't be read, so that the player can still be told on a
// later visit. The sheet fits no house, and the others can't be built.
pub const lost_sheet = Sheet(Puzzle { plan: Plan { rows: [] }, slips: [] })
pub const lost_order = Order { model: "", slips: [] }
const lost_gift = Gift { words: Words {}, front: :drawn(Facade(4, 3, :gable)), slips: [] }

// A save whose walls, order and gifts have yet to be read.
data Parts {
  last_opened: Text = "",
  sheets: Map<Text, RawJson> = Map(),
  order: RawJson? = none,
  built: Set<Text> = Set(),
  gifts: Map<Text, RawJson> = Map(),
}

Parts is Json

pub fn read_save(text: Str) -> Saved? {
  without_strays(try (read_exactly<Saved>(text) else read_by_parts(text) else piece_together(text)))
}

// Unlike `json.try_decode`, this doesn't pass over a name that T hasn't got.
pub fn read_exactly<T: Json + Owned>(text: Str) -> T? {
  json.decode_strict<T>(text) catch _ { return none }
}

pub fn has_stray_name<T: Json + Owned>(text: Str) -> Bool {
  read_exactly<T>(text) is none and json.try_decode<T>(text) is not none
}

fn is_friends_id(id: Str) -> Bool {
  id.strip_prefix(friend_prefix) is some(seal)
    and seal.size == seal_size
    and seal.bytes.all(byte => byte is '0'..='9' | 'a'..='f')
}

pub fn is_house_id(id: Str) -> Bool {
  id == order_id or houses.any(house => house.id == id) or is_friends_id(id)
}

// What's saved under an id that the page wouldn't have written there is some other house's loss.
fn without_strays(saved: Saved) -> Saved {
  var kept = copy saved
  kept.sheets.retain((id, _) => is_house_id(id))
  kept.gifts.retain((id, _) => is_friends_id(id))
  friends = kept.friends_ids()
  kept.built.retain(id => if is_friends_id(id) { friends.has(id) } else { is_house_id(id) })
  if not is_house_id(kept.last_opened) { kept.last_opened = "" }
  Saved { ..kept, is_torn: saved.is_torn or kept != saved }
}

// Each wall is read by itself, and so are the order and each gift.
fn read_by_parts(text: Str) -> Saved? {
  parts = try read_exactly<Parts>(text)

  // A part with a stray name is still read, but without what that name stood for.
  is_torn = parts.sheets.any((_, sheet) => has_stray_name<Sheet>(sheet.text()))
    or (parts.order is some(order) and has_stray_name<Order>(order.text()))
    or parts.gifts.any((_, gift) => has_stray_name<Gift>(gift.text()))
  var saved = Saved { last_opened: parts.last_opened, built: parts.built, is_torn }
  for id, sheet in parts.sheets { saved.sheets[id] = read_sheet(sheet.text()) }
  if parts.order is some(order) { saved.order = read_order(order.text()) }
  for id, gift in parts.gifts {
    saved.gifts[id] = json.try_decode<Gift>(gift.text()) else lost_gift
  }

  saved
}

// A stray word, a garbled name or a missing bracket spoils the JSON as a whole, so each part is
// found by its name. This is none if no work can be read.
fn piece_together(text: Str) -> Saved? {
  // The gifts come last. Once damaged, a friend's words could look like any other part.
  (own, _) = text.cut_text(`"gifts":`)
  var saved = Saved { is_torn: true }
  if value_named(own, "last_opened") is some(id) {
    saved.last_opened = json.unquote(id.trim()) else ""
  }

  if value_named(own, "order") is some(order) { saved.order = read_order(order) else lost_order }
  labels = value_named(own, "built") else ""
  friends = friends_named(text)
  for id in houses.map(house => house.id) + [order_id] + friends {
    if value_named(own, id) is some(sheet) { saved.sheets[id] = read_sheet(sheet) }
    if labels.contains(json.quote(id)) { saved.built.add(id) }
  }

  // A friend's house is named twice, for its wall and its gift. The wall shows if the gift is lost.
  for id in friends {
    for value in values_named(text, id) {
      if json.try_decode<Gift>(value) is some(gift) { saved.gifts[id] = gift }
    }
  }

  if saved.has_work() { saved } else { none }
}

pub fn Saved.has_work(self) -> Bool {
  @sheets.any((_, sheet) => sheet != lost_sheet)
    or (@order is some(order) and order != lost_order)
    or not @gifts.is_empty()
    or not @built.is_empty()
}

fn friends_named(text: Str) -> List<Text> {
  var ids = List<Text>()
  for rest in text.split_text("\"{friend_prefix}").list()[1..] {
    (seal, _) = rest.cut_text(`":`)
    if is_friends_id(friend_prefix + seal) { ids.push_unique(friend_prefix + seal) }
  }

  ids
}

fn values_named(text: Str, name: Str) -> List<Str> {
  text.split_text("{json.quote(name)}:").list()[1..].map(rest => first_value(rest))
}

fn value_named(text: Str, name: Str) -> Str? { values_named(text, name).first() }

fn first_value(text: Str) -> Str {
  var depth = 0, is_quoted = false, is_escaped = false
  for at, byte in text.bytes {
    match byte {
      _ if is_escaped => is_escaped = false
      '\\' if is_quoted => is_escaped = true
      '"' => is_quoted = not is_quoted
      _ if is_quoted => {}
      ',' | '}' | ']' if depth == 0 => return text[..at]
      '{' | '[' => depth += 1
      '}' | ']' => depth -= 1
      else => {}
    }
  }

  text
}

fn read_sheet(text: Str) -> Sheet { json.try_decode<Sheet>(text) else lost_sheet }

fn read_order(text: Str) -> Order? { json.try_decode<Order?>(text) else some(lost_order) }

// A saved sheet is passed over if it was made for some other wall.
pub fn Saved.sheet_of(self, house: House) -> Sheet {
  if @sheets.get(house.id) is some(sheet) and sheet.fits(house.puzzle) { return sheet }
  Sheet(house.puzzle)
}

fn finishes(sheet: Sheet, house: House) -> Bool {
  sheet.fits(house.puzzle) and is_rebuilt(house.puzzle, sheet.laid_bricks(house.puzzle.plan))
}

pub fn Saved.is_finished(self, house: House) -> Bool {
  @sheets.get(house.id) is some(sheet) and finishes(sheet, house)
}

// An older save has finished walls, but no labels.
pub fn Saved.is_built(self, house: House) -> Bool { @built.has(house.id) or @is_finished(house) }

pub fn Saved.put_sheet(edit self, house: House, sheet: Sheet) {
  claim @sheets.get(house.id) == sheet and @order == old @order
  claim every id: Text { id == house.id or is_untouched(old self, self, id) }

  // It has a label if it was built before, or is finished now.
  claim @built.has(house.id) == ((old self).is_built(house) or finishes(sheet, house))

  if @is_built(house) or finishes(sheet, house) { @built.add(house.id) }
  @sheets[house.id] = sheet
}

pub fn Saved.replace_order(edit self, order: Order) {
  claim @order == order and not @sheets.has(order_id) and not @built.has(order_id)
  claim every id: Text { id == order_id or is_untouched(old self, self, id) }

  @order = order
  @sheets.retain((id, _) => id != order_id)
  _ = @built.swap_remove(order_id)
}

// A gift that's been altered in the save no longer matches its id, and is passed over.
pub fn friends_houses(kept: Map<Text, Gift>) -> List<House> {
  var found = List<House>()
  for id, gift in kept {
    if gift.house() is some(house) and house.id == id { found.push(house) }
  }

  found
}

// The friends' houses that have left a gift or a wall in the save, whether or not they can be read.
pub fn Saved.friends_ids(self) -> List<Text> {
  Set.of(@gifts.keys() + @sheets.keys().filter(id => id.starts_with(friend_prefix))).keys()
}

// Whether a house has the same wall, the same label and the same gift in both saves.
pub spec fn is_untouched(before: Saved, after: Saved, id: Str) -> Bool {
  after.sheets.get(id) == before.sheets.get(id)
    and after.built.has(id) == before.built.has(id)
    and after.gifts.get(id) == before.gifts.get(id)
}

pub data NoRoom {}

// `house` is the gift's. It gets a bare wall at once, since a few are finished by their stamps.
// Links that compete for the last place may all get it, so there can be too many houses already.
pub fn Saved.take_in(edit self, gift: Gift, house: House) {
  spec at_hand = old friends_houses(@gifts)
  claim fails == (at_hand.size >= most_gifts and every it in at_hand { it.id != house.id })
  claim if fails { identical(self, old self) } else { @gifts.get(house.id) == gift }
  claim if succeeds and not old @sheets.has(house.id) {
    @sheets.get(house.id) == Sheet(house.puzzle)
  }

  // A link costs nothing, not even the work on its own house.
  claim @order == old @order and @built == old @built
  claim every id, sheet in old @sheets { @sheets.get(id) == sheet }
  claim every id: Text { id == house.id or is_untouched(old self, self, id) }

  kept = friends_houses(@gifts)
  if kept.size >= most_gifts and kept.all(it => it.id != house.id) { fail NoRoom {} }
  @gifts[house.id] = gift
  if not @sheets.has(house.id) { @sheets[house.id] = Sheet(house.puzzle) }
}

pub fn Saved.throw_out(edit self, id: Str) {
  claim not @gifts.has(id) and not @sheets.has(id) and not @built.has(id) and @order == old @order
  claim every other: Text { other == id or is_untouched(old self, self, other) }

  @gifts.retain((other, _) => other != id)
  @sheets.retain((other, _) => other != id)
  _ = @built.swap_remove(id)
}
