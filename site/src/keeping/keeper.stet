// Keeps the save in the browser. Storage has no lock, so if two tabs write one key at the same
// moment, one write is lost. That's why each house has a key of its own, and a change writes no
// other house's.
import widgets/toasts
import ../saving/losses { has_work }
import ../saving/saves { Saved }
import ../saving/shares { assemble, share_of }
import ./earlier_save { earlier_save }
import ./loss_watch { loss_watch }
import ./notebook { notebook }
import ./share_keys { share_keys }

pub helper keeper(on.outside_change) {
  live notes = notebook()
  live earlier = earlier_save(@notes, on.outside_change: on.outside_change())
  live shares = share_keys(on.outside_change: on.outside_change())

  pub live saved = assemble(@earlier.saved, @shares.all)
  pub live last_opened = @notes.last_opened else @earlier.entry.last_opened

  live damage = loss_watch(@earlier, @shares, @notes, () => has_work(@saved))
  pub live loss = @damage.loss

  // Where a friend's house comes in the catalog.
  pub fn place_of(id: Str) -> Int { @notes.place_of(id) }

  // Makes a change to the newest save, and keeps what it did to the house `id`.
  pub fn change<E>(id: Str, make_change: pure fn(edit Saved) fails E) fails E {
    @earlier.read_again()
    @notes.read_again()
    @shares.read_again()
    @damage.hold()
    var changed = copy @saved
    make_change(edit changed)
    share = share_of(changed, id)
    if share != share_of(@saved, id) { @shares.put(id, share) }
    write_out()
  }

  pub fn note_opened(id: Str) {
    @damage.hold()
    @notes.note_opened(id)
    write_out()
  }

  pub fn dismiss_loss() {
    write_out()
    @damage.dismiss()
  }

  fn write_out() {
    @shares.write_out(@earlier.saved)
    @notes.write_out(@saved.gifts.keys(), @earlier.labels_to_note, @damage.fingerprints)
  }

  task tell_of_failure {
    run while @notes.has_failed or @shares.has_failed

    _ = await toasts.show_with_button(
      "Your changes couldn't be saved on this device.",
      "OK",
      kind: :error,
      duration: 0s,
    )
  }
}
