// Each house's share, under a key of its own.
import json
import storage
import ../saving/saves { Saved }
import ../saving/shares { ReadShare, Share, read_share, share_of }

const share_prefix = "wall-by-mail/"

// `text` is what the key held when it was last read or written. If a write has failed since,
// `share` is newer.
data Held { text: Text?, share: Share, is_damaged: Bool = false, is_unsaved: Bool = false }

pub helper share_keys(on.outside_change) {
  var held = read_shares(Map())

  live other_tabs = storage.watch(share_prefix, on.outside_change: hear_other_tab())

  pub live all = Map.of(@held.keys(), id => (id, @held[id].share))
  pub live damaged_ids = @held.filter((_, it) => it.is_damaged).keys()
  pub live has_failed = @held.any((_, it) => it.is_unsaved)

  fn hear_other_tab() {
    read_again()
    on.outside_change()
  }

  // Leaving `held` alone when nothing is new saves assembling the whole save again.
  pub fn read_again() {
    found = read_shares(@held)
    if found != @held { @held = found }
  }

  // The share counts at once, but isn't stored until `write_out`.
  pub fn put(id: Str, share: Share) {
    @held[id] = Held { text: @held.get(id)?.text, share, is_unsaved: true }
  }

  // This also tries again whatever couldn't be written before.
  pub fn write_out(earlier: Saved) {
    for id in @held.filter((_, it) => it.is_unsaved).keys() {
      share = copy @held[id].share

      // A house that's thrown out only needs a key if the earlier save would bring it back.
      is_needed = share != Share {} or share_of(earlier, id) != Share {}
      text: Text? = if is_needed { json.encode(share.entry(id)) } else { none }
      if Storage.set(:local, share_prefix + id, text) { @held[id] = Held { text, share } }
    }
  }
}

// A share is only read afresh if its text has changed.
fn read_shares(known: Map<Text, Held>) -> Map<Text, Held> {
  stored =
    Storage.keys(:local).filter_map(key => key.strip_prefix(share_prefix).map(id => Text(id)))
  var found = Map<Text, Held>()
  for id in Set.of(known.keys() + stored) {
    text = Storage.get(:local, share_prefix + id)
    if known.get(id) is some(held) and held.text == text {
      found[id] = held
    } else if text is some(changed) {
      ReadShare { share, is_damaged } = read_share(id, changed)
      found[id] = Held { text, share, is_damaged }
    }
  }

  found
}
