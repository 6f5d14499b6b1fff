// Every way in which a gift is written: in a save, in a link, and for its id. Those that have been
// saved or mailed must go on opening, so none of this may change, not even the order of the fields.
import bytes { Bytes }
import codec
import json { Json }
import sha256
import ../design/facade { Facade }
import ../wall/puzzle { Slip }
import ./gifts { Gift, Words }

pub const seal_size = 32

// This begins the link of a modeled gift. It's not in base64, so no other link begins with it.
const model_mark = "."

// A save's JSON has any gift in this form, and a link's bytes have a modeled one.
pub data FlatGift { words: Words, facade: Facade? = none, model: Text? = none, slips: List<Slip> }
pub FlatGift is Json, Bytes

// A link's bytes have a drawn gift in this form, which is from before there were models.
data DrawnGift { words: Words, facade: Facade, slips: List<Slip> }
DrawnGift is Bytes

pub fn flattened(gift: Gift) -> FlatGift {
  match gift.front {
    :drawn(facade) => FlatGift { words: gift.words, facade, slips: gift.slips }
    :modeled(model) => FlatGift { words: gift.words, model, slips: gift.slips }
  }
}

pub fn FlatGift.gift(self) -> Gift? {
  claim (result is none) == ((@facade is none) == (@model is none))
  claim every gift: Gift { (result == gift) == (flattened(gift) == self) }

  match (@facade, @model) {
    (some(facade), none) => Gift { words: @words, front: :drawn(facade), slips: @slips }
    (none, some(model)) => Gift { words: @words, front: :modeled(model), slips: @slips }
    else => none
  }
}

pub fn bytes_of(gift: Gift) -> List<u8> {
  match gift.front {
    :drawn(facade) => bytes.encode(DrawnGift { words: gift.words, facade, slips: gift.slips })
    :modeled(_) => bytes.encode(flattened(gift))
  }
}

// This differs for gifts that differ in anything, short of a clash in SHA-256.
pub fn seal(gift: Gift) -> Text {
  claim result.size == seal_size

  codec.hex(sha256.sha256(bytes_of(gift))[..seal_size / 2])
}

// What a link carries after its #: any mark, the gift's bytes, and then its seal.
pub fn write_link(gift: Gift) -> Text {
  sealed = codec.base64_url(bytes_of(gift)) + seal(gift)
  if gift.front is :modeled(_) { model_mark + sealed } else { sealed }
}

// This is none unless the text is exactly what `write_link` writes for some gift.
pub fn read_link(text: Str) -> Gift? {
  claim if result is some(gift) { text == write_link(gift) }

  if text.size < seal_size { return none }
  gift = try read_gift(text.bytes[..text.size - seal_size])
  if write_link(gift) == text { gift } else { none }
}

fn read_gift(carried: [u8]) -> Gift? {
  if carried.strip_prefix(model_mark) is some(rest) {
    flat = try bytes.try_decode<FlatGift>(try codec.from_base64_exact(rest, codec.base64_url_safe))
    return flat.gift()
  }

  drawn =
    try bytes.try_decode<DrawnGift>(try codec.from_base64_exact(carried, codec.base64_url_safe))
  Gift { words: drawn.words, front: :drawn(drawn.facade), slips: drawn.slips }
}

pub proof fn link_reads_back(gift: Gift) {
  claim read_link(write_link(gift)) == gift

  codec.base64_round_trip(bytes_of(gift), codec.base64_url_safe)
}
