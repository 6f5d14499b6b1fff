// Finds values by their names in JSON that's too damaged for any parser.
import json

// The text of each value that has this name, at any depth.
pub fn values_named(text: Str, name: Str) -> List<Str> {
  text.split_text("{json.quote(name)}:").list()[1..].map(rest => first_value(rest))
}

pub fn value_named(text: Str, name: Str) -> Str? { values_named(text, name).first() }

// The value that `text` begins with, or all of the text if that never ends.
fn first_value(text: Str) -> Str {
  var depth = 0, is_quoted = false, is_escaped = false
  for at, byte in text.bytes {
    match byte {
      _ if is_escaped => is_escaped = false
      '\\' if is_quoted => is_escaped = true
      '"' => is_quoted = not is_quoted
      _ if is_quoted => {}
      ',' | '}' | ']' if depth == 0 => return text[..at]
      '{' | '[' => depth += 1
      '}' | ']' => depth -= 1
      else => {}
    }
  }

  text
}
