// A house's share of the save is its wall, its label, and its gift or order. Each share is stored
// by itself, as an entry that holds nothing else.
import ../mail/gifts { Gift }
import ../wall/sheet { Sheet }
import ../works/orders { Order, order_id }
import ./entries { Entry, read_entry }
import ./losses { lost_order, lost_sheet }
import ./saves { Saved, is_house_id, is_untouched }

pub data Share {
  sheet: Sheet? = none,
  is_built: Bool = false,
  gift: Gift? = none,
  order: Order? = none,
}

// Whether a save has just this share for the house `id`.
spec fn has_share(saved: Saved, id: Str, share: Share) -> Bool {
  saved.sheets.get(id) == share.sheet
    and saved.built.has(id) == share.is_built
    and saved.gifts.get(id) == share.gift
    and (id != order_id or saved.order == share.order)
}

pub fn share_of(saved: Saved, id: Str) -> Share {
  claim has_share(saved, id, result)

  Share {
    sheet: saved.sheets.get(id),
    is_built: saved.built.has(id),
    gift: saved.gifts.get(id),
    order: if id == order_id { saved.order } else { none },
  }
}

fn put_share(edit saved: Saved, id: Str, share: Share) {
  claim has_share(saved, id, share)
  claim every other: Text { other == id or is_untouched(old saved, saved, other) }
  claim id == order_id or saved.order == old saved.order

  match share.sheet {
    some(sheet) => saved.sheets[id] = sheet
    none => saved.sheets.retain((other, _) => other != id)
  }

  match share.gift {
    some(gift) => saved.gifts[id] = gift
    none => saved.gifts.retain((other, _) => other != id)
  }

  if share.is_built { saved.built.add(id) } else { _ = saved.built.swap_remove(id) }
  if id == order_id { saved.order = share.order }
}

// Earlier pages kept everything in one save, which stands for each house that has no share yet.
pub fn assemble(earlier: Saved, shares: Map<Text, Share>) -> Saved {
  // Whatever is in one house's share, it makes no difference to any other house.
  claim every id, share in shares { has_share(result, id, share) }
  claim every id: Text { shares.has(id) or is_untouched(earlier, result, id) }
  claim shares.has(order_id) or result.order == earlier.order

  var whole = copy earlier
  for id, share in shares { put_share(edit whole, id, share) }

  whole
}

// The entry that's stored for the house `id`.
pub fn Share.entry(self, id: Str) -> Entry {
  claim has_share(result.saved(), id, self)

  var entry = Entry { order: @order }
  if @sheet is some(sheet) { entry.sheets[id] = sheet }
  if @is_built { entry.built.add(id) }
  if @gift is some(gift) { entry.gifts[id] = gift }
  entry
}

// A share is also damaged if it's under a key that's no house's, or holds anything of another
// house.
pub data ReadShare { share: Share, is_damaged: Bool }

pub fn read_share(id: Str, text: Str) -> ReadShare {
  if not is_house_id(id) { return ReadShare { share: Share {}, is_damaged: true } }
  if read_entry(text) is some(found) {
    share = share_of(found.saved(), id)
    return ReadShare { share, is_damaged: found.is_damaged or share.entry(id) != found }
  }

  lost = Share { sheet: lost_sheet, order: if id == order_id { lost_order } else { none } }
  ReadShare { share: lost, is_damaged: true }
}
