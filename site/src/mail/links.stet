// What a link carries after its #: a gift's bytes, and then its seal.
import bytes
import codec
import ../design/draft { Draft }
import ../hints/deductions { reasoned_wall }
import ../hints/soundness { is_the_only_answer }
import ./gifts { DrawnGift, Gift, Words, seal_size, wrap }

// This comes first if the gift has a model. It's not in base64, so no other link begins with it.
const model_mark = "."

pub fn pack(gift: Gift) -> Text {
  sealed = codec.base64_url(gift.encoded()) + gift.seal()
  if gift.model is none { sealed } else { model_mark + sealed }
}

// This is none unless the text is exactly what `pack` writes for some gift.
pub fn unpack(text: Str) -> Gift? {
  claim if result is some(gift) { text == pack(gift) }

  if text.size < seal_size { return none }
  gift = try read_gift(text.bytes[..text.size - seal_size])
  if pack(gift) == text { gift } else { none }
}

fn read_gift(carried: [u8]) -> Gift? {
  if carried.strip_prefix(model_mark) is some(rest) {
    return bytes.try_decode<Gift>(try codec.from_base64_exact(rest, codec.base64_url_safe))
  }

  drawn =
    try bytes.try_decode<DrawnGift>(try codec.from_base64_exact(carried, codec.base64_url_safe))
  Gift { words: drawn.words, facade: drawn.facade, slips: drawn.slips }
}

pub proof fn link_reads_back(gift: Gift) {
  claim unpack(pack(gift)) == gift

  codec.base64_round_trip(gift.encoded(), codec.base64_url_safe)
}

// A link that opens gives the house that was mailed, word for word. Its one answer is the
// designer's wall, and hints can reach it.
pub proof fn link_gives_what_was_mailed(draft: Draft, words: Words) {
  claim if wrap(draft, words) is some(sent)
      and unpack(pack(sent)) is some(received)
      and received.house() is some(house) {
    house.name == words.name
      and house.owner == words.sender
      and house.thanks == words.message
      and house.roof == draft.facade.roof
      and house.puzzle == draft.puzzle()
      and is_the_only_answer(draft.wall(), house.puzzle)
      and reasoned_wall(house.puzzle) is not none
  }

  if wrap(draft, words) is some(sent) { link_reads_back(sent) }
}
