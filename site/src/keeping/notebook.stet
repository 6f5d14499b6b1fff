// What's noted beside the save. Every tab writes these two keys, so they hold nothing that a race
// could cost the player.
import json { Json }
import storage
import ../saving/saves { is_house_id }
import ../saving/strict { read_exactly }

// - `arrivals` has the friends' houses in the order that they came.
// - `built` has the labels that the earlier save lacks, if it's from before there were any.
// - `told` has a fingerprint of what was salvaged from each damaged text that's been told of.
data Notes { arrivals: List<Text>, built: List<Text>, told: List<Text> }
Notes is Json

pub helper notebook() {
  live opened =
    storage.slot<Text>("wall-by-mail-opened", "", from_text: read_id, shows_notice: false)

  live notes = storage.slot(
    "wall-by-mail-notes",
    Notes { arrivals: [], built: [], told: [] },
    from_text: read_notes,
    shows_notice: false,
  )

  pub live last_opened = @opened.found
  pub live labels = @notes.value.built
  pub live told = @notes.value.told
  pub live is_damaged = @opened.is_unreadable or @notes.is_unreadable
  pub live has_failed = @opened.has_failed or @notes.has_failed

  // Where a friend's house comes in the catalog.
  pub fn place_of(id: Str) -> Int {
    @notes.value.arrivals.find(id) else @notes.value.arrivals.size
  }

  pub fn read_again() { @notes.read_again() }

  pub fn note_opened(id: Str) { @opened.set(id) }

  // This also tries again whatever couldn't be written before.
  pub fn write_out(gift_ids: [Text], built: [Text], fingerprints: [Text]) {
    fresh = Notes { arrivals: gift_ids.sorted_by(id => place_of(id)), built, told: fingerprints }
    if fresh != @notes.value or @notes.has_failed { @notes.set(fresh) }
    if @opened.has_failed { @opened.set(copy @opened.value) }
  }
}

fn read_id(text: Str) -> Text? {
  id = try read_exactly<Text>(text)
  if is_house_id(id) { id } else { none }
}

fn read_notes(text: Str) -> Notes? {
  notes = try read_exactly<Notes>(text)
  if (notes.arrivals + notes.built).all(id => is_house_id(id)) { notes } else { none }
}
