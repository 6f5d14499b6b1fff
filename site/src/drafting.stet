// The draft on the drawing board. It's saved apart from the walls, so that neither can cost the
// other.
import storage
import extra/undo { History }
import ./design/draft { Draft }
import ./design/facade { Facade }
import ./design/verdict { judge }

const blank = Draft(Facade(7, 4, :gable))

live store = storage.slot("wall-by-mail-draft", blank, on.outside_change: @history.clear())

// Each tab is either at the board or at its house, and a reload leaves it there.
live place = storage.slot("wall-by-mail-at-board", false, area: :session, shows_notice: false)

pub var history = History<Draft>.new()

pub live is_open = @place.value
pub live current = @store.value
pub live is_blank = @current == blank
pub live standing = judge(@current)
pub live is_lost = @store.is_unreadable

pub fn open() { @place.set(true) }

pub fn close() { @place.set(false) }

pub fn revise(revised: Draft) {
  if revised == @current { return }
  @history.record(@current)
  @store.set(revised)
}

pub fn undo_step() {
  var restored = copy @current
  if @history.undo(edit restored) { @store.set(restored) }
}

pub fn redo_step() {
  var restored = copy @current
  if @history.redo(edit restored) { @store.set(restored) }
}

pub fn start_over() { revise(blank) }
