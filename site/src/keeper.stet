// Keeps the save in the browser. Storage has no lock, so if two tabs write one key at the same
// moment, one write is lost. That's why each house has a key of its own, and a change writes no
// other house's.
import codec
import json { Json }
import sha256
import storage
import widgets/toasts
import ./saving/entries { Entry, read_entry }
import ./saving/losses { Loss, has_work }
import ./saving/saves { Saved, is_house_id }
import ./saving/shares { ReadShare, Share, assemble, read_share, share_of }
import ./saving/strict { read_exactly }
import ./works/catalog { houses }

const share_prefix = "wall-by-mail/"

// `text` is what the key held when it was last read or written. If a write has failed since,
// `share` is newer.
data Held { text: Text?, share: Share, is_damaged: Bool = false, is_unsaved: Bool = false }

// Every tab writes these, so they hold nothing that a race could cost the player.
// - `arrivals` has the friends' houses in the order that they came.
// - `built` has the labels that the earlier save lacks, if it's from before there were any.
// - `told` has a fingerprint of each damaged text that the player has been told of.
data Notes { arrivals: List<Text>, built: List<Text>, told: List<Text> }
Notes is Json

pub helper keeper(on.outside_change) {
  // This is only ever read.
  live earlier = storage.slot(
    "wall-by-mail",
    Entry {},
    from_text: read_entry,
    on.outside_change: on.outside_change(),
  )

  live opened =
    storage.slot<Text>("wall-by-mail-opened", "", from_text: read_id, shows_notice: false)

  live notes = storage.slot(
    "wall-by-mail-notes",
    Notes { arrivals: [], built: [], told: [] },
    from_text: read_notes,
    shows_notice: false,
  )

  var held = read_shares(Map())

  live other_tabs = storage.watch(share_prefix, on.outside_change: hear_other_tab())

  live labeled = Saved {
    ..@earlier.value.saved(),
    built: Set.of(@earlier.value.built.keys() + @notes.value.built),
  }

  pub live value = assemble(@labeled, Map.of(@held.keys(), id => (id, @held[id].share)))
  pub live last_opened = @opened.found else @earlier.value.last_opened

  // A loss counts as told from the next change on, but this holds it until it's dismissed.
  pub var loss: Loss? = none

  live untold_loss: Loss? = if @damage.all(it => @notes.value.told.has(it)) {
    none
  } else if has_work(@value) {
    :part_of_save
  } else {
    :whole_save
  }

  live earlier_labels = labels_in(@labeled).filter(id => not @earlier.value.built.has(id))

  live damage = @held
      .filter((_, it) => it.is_damaged)
      .map((id, it) => fingerprint(id, it.share.entry(id)))
    + @earlier_damage
    + (if @opened.is_unreadable or @notes.is_unreadable { ["notes"] } else { [] })

  live earlier_damage: List<Text> = if @earlier.is_unreadable or @earlier.value.is_damaged {
    [fingerprint("", @earlier.value)]
  } else {
    []
  }

  task watch_for_loss {
    restart on @untold_loss

    hold_loss()
  }

  fn hold_loss() {
    if @loss is none or @untold_loss == :whole_save { @loss = @untold_loss }
  }

  pub fn dismiss_loss() {
    write_out()
    @loss = none
  }

  fn hear_other_tab() {
    @held = read_shares(@held)
    on.outside_change()
  }

  // Where a friend's house comes in the catalog.
  pub fn place_of(id: Str) -> Int {
    @notes.value.arrivals.find(id) else @notes.value.arrivals.size
  }

  // Makes a change to the newest save, and keeps what it did to the house `id`.
  pub fn change<E>(id: Str, make_change: pure fn(edit Saved) fails E) fails E {
    @earlier.read_again()
    @notes.read_again()
    @held = read_shares(@held)
    hold_loss()
    var changed = copy @value
    make_change(edit changed)
    share = share_of(changed, id)
    if share != share_of(@value, id) {
      @held[id] = Held { text: @held.get(id)?.text, share, is_unsaved: true }
    }

    write_out()
  }

  pub fn note_opened(id: Str) {
    hold_loss()
    @opened.set(id)
    write_out()
  }

  // This also tries again whatever couldn't be written before.
  fn write_out() {
    for id in @held.filter((_, it) => it.is_unsaved).keys() { write_share(id) }
    fresh = Notes {
      arrivals: @value.gifts.keys().sorted_by(id => place_of(id)),
      built: @earlier_labels,
      told: @damage,
    }

    if fresh != @notes.value or @notes.has_failed { @notes.set(fresh) }
    if @opened.has_failed { @opened.set(copy @opened.value) }
  }

  // A house that's thrown out only needs a key if the earlier save would bring it back.
  fn write_share(id: Str) {
    share = copy @held[id].share
    is_needed = share != Share {} or share_of(@labeled, id) != Share {}
    text: Text? = if is_needed { json.encode(share.entry(id)) } else { none }
    if Storage.set(:local, share_prefix + id, text) { @held[id] = Held { text, share } }
  }

  task tell_of_failure {
    run while @notes.has_failed or @opened.has_failed or @held.any((_, it) => it.is_unsaved)

    _ = await toasts.show_with_button(
      "Your changes couldn't be saved on this device.",
      "OK",
      kind: :error,
      duration: 0s,
    )
  }
}

// A share is only read afresh if its text has changed.
fn read_shares(known: Map<Text, Held>) -> Map<Text, Held> {
  stored =
    Storage.keys(:local).filter_map(key => key.strip_prefix(share_prefix).map(id => Text(id)))
  var found = Map<Text, Held>()
  for id in Set.of(known.keys() + stored) {
    text = Storage.get(:local, share_prefix + id)
    if known.get(id) is some(held) and held.text == text {
      found[id] = held
    } else if text is some(changed) {
      ReadShare { share, is_damaged } = read_share(id, changed)
      found[id] = Held { text, share, is_damaged }
    }
  }

  found
}

fn read_id(text: Str) -> Text? {
  id = try read_exactly<Text>(text)
  if is_house_id(id) { id } else { none }
}

fn read_notes(text: Str) -> Notes? {
  notes = try read_exactly<Notes>(text)
  if (notes.arrivals + notes.built).all(id => is_house_id(id)) { notes } else { none }
}

fn labels_in(saved: Saved) -> List<Text> {
  ordered = [saved.order?.house()].filter_map(it => it)
  (houses + ordered).filter(house => saved.is_built(house)).map(house => house.id)
}

fn fingerprint(id: Str, salvaged: Entry) -> Text {
  codec.hex(sha256.sha256(id + json.encode(salvaged))[..8])
}
