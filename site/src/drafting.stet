// The draft on the drawing board. It's saved apart from the walls, so that neither can cost the
// other.
import storage
import extra/undo { History }
import ./design/draft { Draft }
import ./design/facade { Facade }
import ./design/restamping { Restamping }
import ./design/verdict { judge }
import ./saving/losses { Loss }
import ./saving/strict { read_exactly }

// This leaves time for a last slow try, or a hidden tab's late timer, within ten seconds.
const longest_search = 8s

pub type Search = idle | running | given_up

const blank = Draft(Facade(7, 4, :gable))

const storage_key = "wall-by-mail-draft"

live store = storage.slot(storage_key, blank, on.outside_change: yield_to_other_tab())

// The store passes over a garbled name, and so keeps the rest of the draft. This notices it.
live exact = storage.slot(storage_key, blank, from_text: read_exactly<Draft>)

// Each tab is either at the board or at its house, and a reload leaves it there.
live place = storage.slot("wall-by-mail-at-board", false, area: :session, shows_notice: false)

pub var history = History<Draft>.new()
pub var search = Search.idle

pub live is_open = @place.value
pub live current = @store.value
pub live is_blank = @current == blank
pub live standing = judge(@current)

pub live loss: Loss? = if @store.is_unreadable {
  :whole_draft
} else if @exact.is_unreadable {
  :part_of_draft
} else {
  none
}

pub fn open() { @place.set(true) }

pub fn close() {
  @place.set(false)
  @search = :idle
}

fn save(changed: Draft) {
  @store.set(changed)
  @search = :idle
}

fn yield_to_other_tab() {
  @history.clear()
  @search = :idle
}

pub fn revise(revised: Draft) {
  if revised == @current { return }
  @history.record(@current)
  save(revised)
}

pub fn undo_step() {
  var restored = copy @current
  if @history.undo(edit restored) { save(restored) }
}

pub fn redo_step() {
  var restored = copy @current
  if @history.redo(edit restored) { save(restored) }
}

pub fn start_over() { revise(blank) }

pub fn move_stamps() { @search = :running }

task look_for_stamps {
  run while @search == :running

  deadline = Clock.monotonic() + longest_search
  var hunt = Restamping.of(@current, Random.below(1_000_000_000))
    else panic("a search is only offered when hints can't finish the draft")
  while Clock.monotonic() < deadline {
    await sleep(4ms)
    match hunt.work() {
      :found(ready) => return revise(ready)
      :nothing_left => break
      :still_looking => {}
    }
  }

  @search = :given_up
}
