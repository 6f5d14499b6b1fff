import ./player { first_save }

fn whole_save() -> Saved {
  saved = json.try_decode<Saved>(first_save) else panic("it's sound")
  Saved { ..saved, built: Set.of(["shed", "cottage", order_id]) }
}

type Part = shed | tollhouse | special | order
type Scrap = nothing | word | quoted_word | number | null | quote | comma | opening | closing

table text_of(scrap: Scrap) -> Str {
  :nothing     => ""
  :word        => "wörd"
  :quoted_word => `"word"`
  :number      => "99999999999999999999"
  :null        => "null"
  :quote       => `"`
  :comma       => ","
  :opening     => `[{`
  :closing     => "]}"
}

test "whatever is done to the text of one wall or the order, all else is read as it was" (
  part: Part,
  at: u16,
  cut: u8,
  scraps: List<Scrap>,
) {
  whole = whole_save()
  sound = if part == :order {
    json.encode(whole.order)
  } else {
    json.encode(whole.sheets.get(part.name))
  }

  start = Int(at) % sound.size
  damaged = sound[..start] + scraps.map(text_of).join("") + sound[min(start + cut, sound.size)..]
  found = read_save(json.encode(whole).replace(sound, damaged)) else panic("the rest can be read")
  expect found.last_opened == whole.last_opened and found.built == whole.built
  expect if part == :order {
    found.order is not none or damaged == "null"
  } else {
    found.order == whole.order
  }

  for id, sheet in whole.sheets {
    expect if id == part.name { found.sheets.has(id) } else { found.sheets.get(id) == sheet }
  }
}

test "a save that's cut short anywhere is known to be damaged, and has only walls that were saved" {
  whole = whole_save()
  text = json.encode(whole)
  for end in 0..text.size {
    found = read_save(text[..end]) else continue
    expect found.is_torn
    for id, sheet in whole.sheets {
      is_there = text[..end].contains(json.encode(sheet))
      expect (found.sheets.get(id) else lost_sheet) == if is_there { sheet } else { lost_sheet }
    }
  }
}

test "a bad label, or a bad name for the open house, costs no wall and no other label" {
  whole = whole_save()
  text = json.encode(whole)
    .replace(`"cottage","special"`, `7,"special"`)
    .replace(`:"shed",`, each(`:"shed",`, ":7,"))
  found = read_save(text) else panic("the rest can be read")
  expect found.sheets == whole.sheets and found.order == whole.order and found.is_torn
  expect found.built == Set.of(["shed", order_id])
}

test "an order that's garbled into a null is known to be lost" {
  text = json.encode(whole_save()).replace(`"order":`, `"order":null]}`)
  expect read_save(text)?.order == some(lost_order)
}
