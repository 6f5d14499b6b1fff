// Notices damage to the save that the player hasn't been told of.
import codec
import json
import sha256
import ../saving/entries { Entry }
import ../saving/losses { Loss }
import ./earlier_save { earlier_save }
import ./notebook { notebook }
import ./share_keys { share_keys }

// Nothing is salvaged from a damaged notebook, so there's nothing to take a fingerprint of. This
// word stands for one, and can't be mistaken for any other, since those are in hex.
const notebook_fingerprint = "notes"

pub helper loss_watch(
  earlier: earlier_save,
  shares: share_keys,
  notes: notebook,
  has_work: fn() -> Bool,
) {
  // There's one for each damaged text. They're stored, so a change here would tell old damage
  // again.
  pub live fingerprints = shares.damaged_ids.map(id => fingerprint(id, shares.all[id].entry(id)))
    + @of_earlier
    + (if notes.is_damaged { [notebook_fingerprint] } else { [] })

  live of_earlier: List<Text> = if earlier.is_damaged {
    [fingerprint("", earlier.entry)]
  } else {
    []
  }

  live untold: Loss? = if @fingerprints.all(it => notes.told.has(it)) {
    none
  } else if has_work() {
    :part_of_save
  } else {
    :whole_save
  }

  // A loss counts as told from the next change on, but this holds it until it's dismissed.
  pub var loss: Loss? = none

  task watch {
    restart on @untold

    hold()
  }

  // Call this before a change, which may overwrite the damage or note it as told.
  pub fn hold() {
    if @loss is none or @untold == :whole_save { @loss = @untold }
  }

  pub fn dismiss() { @loss = none }
}

fn fingerprint(id: Str, salvaged: Entry) -> Text {
  codec.hex(sha256.sha256(id + json.encode(salvaged))[..8])
}
