// The one save in which earlier versions of the page kept everything. It's only ever read.
import storage
import ../saving/entries { Entry, read_entry }
import ../saving/saves { Saved }
import ../works/catalog { houses }
import ./notebook { notebook }

pub helper earlier_save(notes: notebook, on.outside_change) {
  live slot = storage.slot(
    "wall-by-mail",
    Entry {},
    from_text: read_entry,
    on.outside_change: on.outside_change(),
  )

  pub live entry = @slot.value
  pub live is_damaged = @slot.is_unreadable or @entry.is_damaged

  // It may be from before there were labels, so those that it lacks are kept in the notes.
  pub live saved = Saved { ..@entry.saved(), built: Set.of(@entry.built.keys() + notes.labels) }
  pub live missing_labels = labels_in(@saved).filter(id => not @entry.built.has(id))

  pub fn read_again() { @slot.read_again() }
}

fn labels_in(saved: Saved) -> List<Text> {
  ordered = [saved.order?.house()].filter_map(it => it)
  (houses + ordered).filter(house => saved.is_built(house)).map(house => house.id)
}
