// The houses that can be opened, and the wall of the one that is, with its Undo.
import extra/undo { History }
import ./keeping/keeper { keeper }
import ./play/faults { find_faults }
import ./play/moves { tied_off }
import ./play/tally { tally }
import ./saving/saves { friends_houses }
import ./wall/rules { is_delivered, spans_of }
import ./wall/sheet { Sheet }
import ./works/catalog { House, houses }
import ./works/orders { Order, order_id }

pub live store = keeper(on.outside_change: drop_stale_history())

// Each tab has its own house open.
pub var open_id = @store.last_opened
pub var history = History<Sheet>.new()
var last_saved: (Text, Sheet)? = none

// The order is a value of its own, so that it isn't reasoned out again whenever a move is saved.
live saved_order = @store.saved.order
pub live ordered: House? = if @saved_order is some(order) { order.house() } else { none }
pub live on_offer = if @ordered is some(special) { [special] + houses } else { houses }

// The same goes for the houses from friends.
live saved_gifts = @store.saved.gifts
live gifted = friends_houses(@saved_gifts)
pub live from_friends = @gifted.sorted_by(it => @store.place_of(it.id))

// The work that a new order would do away with.
pub live order_underway: Sheet? = if @ordered is some(special) { work_on(special) } else { none }

pub live house = @on_offer.first_where(it => it.id == @open_id)
  else @from_friends.first_where(it => it.id == @open_id)
  else houses[0]

pub live is_from_friend = @from_friends.any(it => it.id == @house.id)
pub live puzzle = @house.puzzle
pub live sheet = sheet_of(@house)

live laid = @sheet.laid_bricks(@puzzle.plan)
pub live tallies = @puzzle.parcels().map(it => tally(@puzzle.slips[it], spans_of(@laid, it)))

pub live delivered = @puzzle.parcels()
  .filter(parcel => { is_delivered(@puzzle.slips[parcel], spans_of(@laid, parcel)) })

pub live is_blank = @sheet == Sheet(@puzzle)
pub live faults = find_faults(@puzzle, @sheet)
pub live is_finished = stands_finished(@house)

pub fn sheet_of(wanted: House) -> Sheet { @store.saved.sheet_of(wanted) }

pub fn stands_finished(wanted: House) -> Bool { @store.saved.is_finished(wanted) }

// A house stays built even if it's played again.
pub fn is_built(wanted: House) -> Bool { @store.saved.is_built(wanted) }

// A house's sheet, if it's been begun but not finished.
fn work_on(wanted: House) -> Sheet? {
  marked = sheet_of(wanted)
  if marked == Sheet(wanted.puzzle) or stands_finished(wanted) { none } else { marked }
}

// The first house after this one that's still to be built, going round the catalog.
pub fn next_house() -> House? {
  after = houses.find_where(it => it.id == @house.id).map(index => index + 1) else 0
  (houses[after..] + houses[..after]).first_where(it => not is_built(it))
}

pub fn open(id: Str) { open_in_place_of(copy @house.id, id) }

// `shown_id` is the house that the player has been looking at, whose Undo stays behind.
pub fn open_in_place_of(shown_id: Str, id: Str) {
  if id != shown_id { @history.clear() }
  @open_id = id
  @store.note_opened(id)
}

pub fn receive(order: Order) {
  @history.clear()
  @store.change(order_id, saved => saved.replace_order(order))
}

fn save(marked: Sheet) {
  current = copy @house
  @store.change(current.id, saved => saved.put_sheet(current, marked))
  @last_saved = (current.id, marked)
}

// Undo mustn't wipe out what another tab has done to this wall, or act on a house that has taken
// this one's place.
fn drop_stale_history() {
  if @last_saved != (copy @house.id, copy @sheet) { @history.clear() }
}

pub fn mark_up(marked: Sheet) {
  if marked == @sheet { return }
  @history.record(@sheet)
  save(tied_off(@puzzle, marked))
}

pub fn undo_move() {
  var restored = copy @sheet
  if @history.undo(edit restored) { save(restored) }
}

pub fn redo_move() {
  var restored = copy @sheet
  if @history.redo(edit restored) { save(restored) }
}

pub fn start_over() { mark_up(Sheet(@puzzle)) }
