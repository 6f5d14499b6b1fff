// Ways to damage a save, and what the page says about it.
import test_tabs { BrowserTab, css }

pub const part_lost = "Part of your saved work couldn't be read. The rest has been kept."
pub const all_lost = "Your saved walls couldn't be read, so every house starts afresh."
pub const wall_lost = "Your saved wall couldn't be read, so this house starts afresh."
pub const order_lost = "Your special order can't be built, so it's no longer in the catalog."
pub const order_lost_in_catalog = "Your last order can't be built. Send for another."

pub const gift_lost =
  "A friend's house couldn't be read. Open its link again, or throw it out in the catalog."

pub fn notices(tab: BrowserTab) -> List<Text> { tab.texts(css("aside [role=alert]")) }

// For each string in some JSON, this has the string and a copy of the JSON in which it ends
// wrongly.
pub fn garbled_names(text: Str) -> List<(Text, Text)> {
  pieces = text.split('"').list()
  var garbled = List<(Text, Text)>()
  for at in 1..pieces.size by 2 {
    name = pieces[at]
    wrong = name.first_bytes(max(name.size - 1, 0)) + "z"
    garbled.push((name, "{pieces[..at].join(`"`)}\"{wrong}\"{pieces[at + 1..].join(`"`)}"))
  }

  garbled
}
