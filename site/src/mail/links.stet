// What a link carries after its #: a gift's bytes, and then its seal.
import bytes
import codec
import ../design/draft { Draft }
import ../hints/deductions { reasoned_wall }
import ../hints/soundness { is_the_only_answer }
import ./gifts { Gift, Words, seal_size, wrap }

pub fn pack(gift: Gift) -> Text { codec.base64_url(bytes.encode(gift)) + gift.seal() }

// This is none unless the text is exactly what `pack` writes for some gift.
pub fn unpack(text: Str) -> Gift? {
  claim if result is some(gift) { text == pack(gift) }

  if text.size < seal_size { return none }
  carried = try codec.from_base64_exact(text.bytes[..text.size - seal_size], codec.base64_url_safe)
  gift = try bytes.try_decode<Gift>(carried)
  if pack(gift) == text { gift } else { none }
}

pub proof fn link_reads_back(gift: Gift) {
  claim unpack(pack(gift)) == gift

  codec.base64_round_trip(bytes.encode(gift), codec.base64_url_safe)
}

// A link that opens gives the house that was mailed, word for word. Its one answer is the
// designer's wall, and hints can reach it.
pub proof fn link_gives_what_was_mailed(draft: Draft, words: Words) {
  claim if wrap(draft, words) is some(sent)
      and unpack(pack(sent)) is some(received)
      and received.house() is some(house) {
    house.name == words.name
      and house.owner == words.sender
      and house.thanks == words.message
      and house.roof == draft.facade.roof
      and house.puzzle == draft.puzzle()
      and is_the_only_answer(draft.wall(), house.puzzle)
      and reasoned_wall(house.puzzle) is not none
  }

  if wrap(draft, words) is some(sent) { link_reads_back(sent) }
}
