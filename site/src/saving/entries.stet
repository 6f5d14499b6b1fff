// Reads the text that's stored under one key, and salvages what it can if that's damaged.
import json { Json, RawJson }
import ../mail/gifts { Gift, friend_prefix }
import ../wall/sheet { Sheet }
import ../works/catalog { houses }
import ../works/orders { Order, order_id }
import ./losses { has_work, lost_gift, lost_order, lost_sheet }
import ./saves { Saved, is_friends_id, is_house_id }
import ./scanner { value_named, values_named }
import ./strict { read_exactly }

// The earlier save is stored in this form, and so is each house's share.
pub data Entry {
  // Only the earlier save has this. A share is written with it empty.
  last_opened: Text = "",
  sheets: Map<Text, Sheet> = Map(),
  order: Order? = none,
  built: Set<Text> = Set(),
  gifts: Map<Text, Gift> = Map(),

  // This isn't stored. It says that there's damage which can't be pinned on one part, so the text
  // may have held more than could be read.
  is_damaged: Bool = false,
}

pub Entry is Json {
  is_saved = true
  skip is_damaged
}

pub fn Entry.saved(self) -> Saved {
  Saved { sheets: @sheets, order: @order, built: @built, gifts: @gifts }
}

// Each reader is only needed if those before it have failed.
// - `read_exactly` reads a text that's just as the page would write it.
// - `read_by_parts` reads one whose JSON and outer fields are sound, but which has a wall, an order
//   or a gift that isn't. That part alone is lost.
// - `piece_together` reads any other, such as one that's cut short, or has a stray word or a
//   garbled outer name. It finds each part by its name, and can't know what it has missed.
// This is none if even the last finds no work.
pub fn read_entry(text: Str) -> Entry? {
  without_strays(try (read_exactly<Entry>(text) else read_by_parts(text) else piece_together(text)))
}

// An entry whose walls, order and gifts have yet to be read.
data Parts {
  last_opened: Text = "",
  sheets: Map<Text, RawJson> = Map(),
  order: RawJson? = none,
  built: Set<Text> = Set(),
  gifts: Map<Text, RawJson> = Map(),
}

Parts is Json

fn read_by_parts(text: Str) -> Entry? {
  parts = try read_exactly<Parts>(text)

  // A part with a stray name is still read, but without what that name stood for.
  is_damaged = parts.sheets.any((_, sheet) => has_stray_name<Sheet>(sheet.text()))
    or (parts.order is some(order) and has_stray_name<Order>(order.text()))
    or parts.gifts.any((_, gift) => has_stray_name<Gift>(gift.text()))
  var entry = Entry { last_opened: parts.last_opened, built: parts.built, is_damaged }
  for id, sheet in parts.sheets { entry.sheets[id] = read_sheet(sheet.text()) }
  if parts.order is some(order) { entry.order = read_order(order.text()) }
  for id, gift in parts.gifts {
    entry.gifts[id] = json.try_decode<Gift>(gift.text()) else lost_gift
  }

  entry
}

fn has_stray_name<T: Json + Owned>(text: Str) -> Bool {
  read_exactly<T>(text) is none and json.try_decode<T>(text) is not none
}

fn piece_together(text: Str) -> Entry? {
  // The gifts come last. Once damaged, a friend's words could look like any other part.
  (own, _) = text.cut_text(`"gifts":`)
  var entry = Entry { is_damaged: true }
  if value_named(own, "last_opened") is some(id) {
    entry.last_opened = json.unquote(id.trim()) else ""
  }

  if value_named(own, "order") is some(order) { entry.order = read_order(order) else lost_order }
  labels = value_named(own, "built") else ""
  friends = friends_named(text)
  for id in houses.map(house => house.id) + [order_id] + friends {
    if value_named(own, id) is some(sheet) { entry.sheets[id] = read_sheet(sheet) }
    if labels.contains(json.quote(id)) { entry.built.add(id) }
  }

  // A friend's house is named twice, for its wall and its gift. The wall shows if the gift is lost.
  for id in friends {
    for value in values_named(text, id) {
      if json.try_decode<Gift>(value) is some(gift) { entry.gifts[id] = gift }
    }
  }

  if has_work(entry.saved()) { entry } else { none }
}

fn friends_named(text: Str) -> List<Text> {
  var ids = List<Text>()
  for rest in text.split_text("\"{friend_prefix}").list()[1..] {
    (seal, _) = rest.cut_text(`":`)
    if is_friends_id(friend_prefix + seal) { ids.push_unique(friend_prefix + seal) }
  }

  ids
}

fn read_sheet(text: Str) -> Sheet { json.try_decode<Sheet>(text) else lost_sheet }

fn read_order(text: Str) -> Order? { json.try_decode<Order?>(text) else some(lost_order) }

// What's saved under an id that the page wouldn't have written there is some other house's loss.
fn without_strays(entry: Entry) -> Entry {
  var kept = copy entry
  kept.sheets.retain((id, _) => is_house_id(id))
  kept.gifts.retain((id, _) => is_friends_id(id))
  friends = kept.saved().friends_ids()
  kept.built.retain(id => if is_friends_id(id) { friends.has(id) } else { is_house_id(id) })
  if not is_house_id(kept.last_opened) { kept.last_opened = "" }
  Entry { ..kept, is_damaged: entry.is_damaged or kept != entry }
}
