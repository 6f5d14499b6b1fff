// A house's share of the save is its wall, its label, and its gift or order. Each share is stored
// by itself, as a save that holds nothing else.
import ./saves { Saved, is_house_id, is_untouched, lost_order, lost_sheet, read_save }
import ./works/orders { order_id }

pub fn share_of(whole: Saved, id: Str) -> Saved {
  claim is_untouched(whole, result, id) and (id != order_id or result.order == whole.order)

  var share = Saved {}
  copy_house(whole, id, edit share)
  share
}

fn copy_house(from: Saved, id: Str, edit to: Saved) {
  claim is_untouched(from, to, id)
  claim every other: Text { other == id or is_untouched(old to, to, other) }
  claim to.order == if id == order_id { from.order } else { old to.order }

  match from.sheets.get(id) {
    some(sheet) => to.sheets[id] = sheet
    none => to.sheets.retain((other, _) => other != id)
  }

  match from.gifts.get(id) {
    some(gift) => to.gifts[id] = gift
    none => to.gifts.retain((other, _) => other != id)
  }

  if from.built.has(id) { to.built.add(id) } else { _ = to.built.swap_remove(id) }
  if id == order_id { to.order = from.order }
}

// Earlier pages kept everything in one save, which stands for each house that has no share yet.
pub fn assemble(earlier: Saved, shares: Map<Text, Saved>) -> Saved {
  // Whatever is in one house's share, it makes no difference to any other house.
  claim every id: Text { is_untouched(shares.get(id) else earlier, result, id) }
  claim result.order == (shares.get(order_id) else earlier).order

  var whole = copy earlier
  for id, share in shares {
    invariant _rest.has(order_id) or whole.order == (shares.get(order_id) else earlier).order

    copy_house(share, id, edit whole)
  }

  whole
}

// A share is torn if it's under a key that's no house's, or holds anything of another house.
pub fn read_share(id: Str, text: Str) -> Saved {
  if not is_house_id(id) { return Saved { is_torn: true } }
  if read_save(text) is some(found) {
    own = share_of(found, id)
    return Saved { ..own, is_torn: found.is_torn or own != found }
  }

  var lost = Saved { is_torn: true, order: if id == order_id { lost_order } else { none } }
  lost.sheets[id] = lost_sheet
  lost
}
