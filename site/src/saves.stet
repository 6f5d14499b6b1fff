// What the browser keeps from one visit to the next.
import json { Json }
import ./wall/rules { is_rebuilt }
import ./wall/sheet { Sheet }
import ./works/catalog { House }
import ./works/orders { Order, order_id }

// Houses are known here by their ids. `built` has those that have ever been finished.
pub data Saved {
  last_opened: Text = "",
  sheets: Map<Text, Sheet> = Map(),
  order: Order? = none,
  built: Set<Text> = Set(),
}

pub Saved is Json

// A saved sheet is passed over if it was made for some other wall.
pub fn Saved.sheet_of(self, house: House) -> Sheet {
  if @sheets.get(house.id) is some(sheet) and sheet.fits(house.puzzle) { return sheet }
  Sheet(house.puzzle)
}

fn finishes(sheet: Sheet, house: House) -> Bool {
  sheet.fits(house.puzzle) and is_rebuilt(house.puzzle, sheet.laid_bricks(house.puzzle.plan))
}

pub fn Saved.is_finished(self, house: House) -> Bool {
  @sheets.get(house.id) is some(sheet) and finishes(sheet, house)
}

// An older save has finished walls, but no labels.
pub fn Saved.is_built(self, house: House) -> Bool { @built.has(house.id) or @is_finished(house) }

pub fn Saved.put_sheet(edit self, house: House, sheet: Sheet, on_offer: [House]) {
  claim @sheets.get(house.id) == sheet and @order == old @order
  claim every id: Text { id == house.id or @sheets.get(id) == old @sheets.get(id) }

  // The labels are those of the houses that were built before, or are finished now.
  claim every id: Text {
    @built.has(id)
      == (old @built.has(id)
        or (any it in on_offer { it.id == id and (old self).is_finished(it) })
        or (id == house.id and finishes(sheet, house)))
  }

  unlabeled = on_offer.filter(it => not @built.has(it.id) and @is_finished(it)).map(it => it.id)
  for id in unlabeled { @built.add(id) }
  if finishes(sheet, house) { @built.add(house.id) }
  @sheets[house.id] = sheet
}

pub fn Saved.replace_order(edit self, order: Order) {
  claim @order == order and not @sheets.has(order_id) and not @built.has(order_id)
  claim every id: Text {
    id == order_id
      or (@sheets.get(id) == old @sheets.get(id) and @built.has(id) == old @built.has(id))
  }

  @order = order
  @sheets.retain((id, _) => id != order_id)
  _ = @built.swap_remove(order_id)
}
