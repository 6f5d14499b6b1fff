// Gifts for the other tests.
import ../design/draft { Draft }
import ../design/drafts { kiosk }
import ../works/catalog { houses }
import ./formats { write_link }
import ./gifts { Gift, Words }

pub const zoes_words = Words {
  name: "Zoë's Kiosk",
  sender: "美咲",
  message: `Tea at 4, "sharp" & <b>100%</b> [yours] #1? 🧱`,
}

// Unlike the board, this wraps anything.
pub fn gift_of(draft: Draft, words: Words) -> Gift {
  Gift { words, front: :drawn(draft.facade), slips: draft.puzzle().slips }
}

pub const zoes_kiosk = gift_of(kiosk, zoes_words)

// The Chapel has a tower and a wing, so no facade could stand for it.
pub const anns_chapel = Gift {
  words: Words { name: "The Chapel", sender: "Ann", message: "Mind the bell" },
  front: :modeled("chapel"),
  slips: houses[7].puzzle.slips,
}

pub fn numbered_kiosk(number: Int) -> Gift {
  gift_of(kiosk, Words { name: "Kiosk {number}", sender: "Ann", message: "Enjoy" })
}

pub fn link_to(gift: Gift) -> Text { "/#{write_link(gift)}" }
