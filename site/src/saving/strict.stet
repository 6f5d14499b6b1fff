// Reads JSON in which a garbled name mustn't go unnoticed.
import json { Json }

// Unlike `json.try_decode`, this doesn't pass over a name that T hasn't got.
pub fn read_exactly<T: Json + Owned>(text: Str) -> T? {
  json.decode_strict<T>(text) catch _ { return none }
}
