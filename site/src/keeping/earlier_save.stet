// The one save in which earlier versions of the page kept everything. It's only ever read.
import storage
import ../saving/entries { Entry, read_entry }
import ../saving/labels { missing_labels, with_labels }
import ./notebook { notebook }

pub helper earlier_save(notes: notebook, on.outside_change) {
  live slot = storage.slot(
    "wall-by-mail",
    Entry {},
    from_text: read_entry,
    on.outside_change: on.outside_change(),
  )

  pub live entry = @slot.value
  pub live is_damaged = @slot.is_unreadable or @entry.is_damaged
  pub live saved = with_labels(@entry.saved(), notes.labels)
  pub live labels_to_note = missing_labels(@entry.saved(), notes.labels)

  pub fn read_again() { @slot.read_again() }
}
