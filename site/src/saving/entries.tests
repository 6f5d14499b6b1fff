import ../mail/gifts { Words }
import ../mail/presents { anns_chapel, numbered_kiosk, zoes_kiosk }
import ../testing/damage { garbled_names }
import ../testing/old_saves { first_save }
import ./saves { friends_houses }

fn whole_save() -> Entry {
  saved = json.try_decode<Entry>(first_save) else panic("it's sound")
  Entry { ..saved, built: Set.of(["shed", "cottage", order_id]) }
}

type Part = shed | tollhouse | special | order
type Scrap = nothing | word | quoted_word | number | null | quote | comma | opening | closing

table text_of(scrap: Scrap) -> Str {
  :nothing     => ""
  :word        => "wörd"
  :quoted_word => `"word"`
  :number      => "99999999999999999999"
  :null        => "null"
  :quote       => `"`
  :comma       => ","
  :opening     => `[{`
  :closing     => "]}"
}

test "whatever is done to the text of one wall or the order, all else is read as it was" (
  part: Part,
  at: u16,
  cut: u8,
  scraps: List<Scrap>,
) {
  whole = whole_save()
  sound = if part == :order {
    json.encode(whole.order)
  } else {
    json.encode(whole.sheets.get(part.name))
  }

  start = Int(at) % sound.size
  damaged = sound[..start] + scraps.map(text_of).join("") + sound[min(start + cut, sound.size)..]
  found = read_entry(json.encode(whole).replace(sound, damaged)) else panic("the rest can be read")
  expect found.last_opened == whole.last_opened and found.built == whole.built
  expect if part == :order {
    found.order is not none or damaged == "null"
  } else {
    found.order == whole.order
  }

  for id, sheet in whole.sheets {
    expect if id == part.name { found.sheets.has(id) } else { found.sheets.get(id) == sheet }
  }
}

test "a save that's cut short anywhere is known to be damaged, and has only walls that were saved" {
  whole = whole_save()
  text = json.encode(whole)
  for end in 0..text.size {
    found = read_entry(text[..end]) else continue
    expect found.is_damaged
    for id, sheet in whole.sheets {
      is_there = text[..end].contains(json.encode(sheet))
      expect (found.sheets.get(id) else lost_sheet) == if is_there { sheet } else { lost_sheet }
    }
  }
}

test "a bad label, or a bad name for the open house, costs no wall and no other label" {
  whole = whole_save()
  text = json.encode(whole)
    .replace(`"cottage","special"`, `7,"special"`)
    .replace(`:"shed",`, each(`:"shed",`, ":7,"))
  found = read_entry(text) else panic("the rest can be read")
  expect found.sheets == whole.sheets and found.order == whole.order and found.is_damaged
  expect found.built == Set.of(["shed", order_id])
}

test "an order that's garbled into a null is known to be lost" {
  text = json.encode(whole_save()).replace(`"order":`, `"order":null]}`)
  expect read_entry(text)?.order == some(lost_order)
}

// Its words are all that a search for names and brackets could trip over.
const awkward_gift = Gift {
  ..zoes_kiosk,
  words: Words {
    name: "shed",
    sender: `}]\`,
    message: `"order":null,"inn":{"built":["folly"],"gifts":"friend-0123456789abcdef0123456789abcdef":`,
  },
}

const four_gifts = [numbered_kiosk(1), awkward_gift, anns_chapel, zoes_kiosk]

// The last of the gifts is built.
fn save_with_gifts(gifts: [Gift] = four_gifts) -> Entry {
  whole = whole_save()
  var saved = whole.saved()
  for gift in gifts {
    saved.take_in(gift, gift.house() else panic("it's sound")) catch _ { panic("there's room") }
  }

  saved.built.add(gifts[gifts.size - 1].id())
  Entry { ..whole, sheets: saved.sheets, built: saved.built, gifts: saved.gifts }
}

type GiftNumber = Int where 0 <= it < 4

test "whatever is done to the text of one gift, it's whole or known to be lost, and all else is read" (
  number: GiftNumber,
  at: u16,
  cut: u8,
  scraps: List<Scrap>,
) {
  (whole, hit) = (save_with_gifts(), four_gifts[number])
  sound = json.encode(hit)
  (before, after) =
    (sound.first_bytes(Int(at) % sound.size), sound.first_bytes(Int(at) % sound.size + cut))
  damaged = before + scraps.map(text_of).join("") + sound[after.size..]
  found = read_entry(json.encode(whole).replace(sound, damaged)) else panic("the rest can be read")
  expect found.sheets == whole.sheets and found.order == whole.order and found.built == whole.built
  expect found.saved().friends_ids().sorted() == four_gifts.map(gift => gift.id()).sorted()
  is_whole = found.gifts.get(hit.id()) == hit
  expect friends_houses(found.gifts)
    == four_gifts.filter(gift => gift != hit or is_whole).filter_map(gift => gift.house())
}

test "damage that joins a friend's words to a name makes up no wall" {
  whole = save_with_gifts()
  text = json.encode(whole).replace(`\"folly\"`, `\"folly":`)
  expect read_entry(text) is some(found) and found.is_damaged and found.sheets == whole.sheets
}

test "damage to a wall, the order or the labels costs no gift, and makes none built" {
  whole = save_with_gifts()
  (part, damaged) = each(
    (`"tollhouse":{`, `"tollhouse":{"`),
    (zoes_kiosk.id() + `":{"rows"`, zoes_kiosk.id() + `":{rows`),
    (`"model":"cottage"`, `"model":"cottage`),
    (`],"gifts"`, `,"gifts"`),
    (`"built":[`, `"built":["`),
  )
  expect json.encode(whole).contains(part)
  found = read_entry(json.encode(whole).replace(part, damaged)) else panic("the rest can be read")
  expect found.gifts == whole.gifts and found.built == whole.built
}

test "a gift whose name is garbled is known to be lost" {
  whole = save_with_gifts()
  text =
    json.encode(whole).replace("{zoes_kiosk.id()}\":\{\"words", each("\":\{\"words", "\{\"words"))
  found = read_entry(text) else panic("the rest can be read")
  expect found.saved().friends_ids().has(zoes_kiosk.id()) and found.sheets == whole.sheets
  expect friends_houses(found.gifts).map(house => house.name) == ["Kiosk 1", "shed", "The Chapel"]
}

test "whichever name is garbled, the damage is known, and it costs one house or the labels at most" {
  set_time_limit(120s)
  whole = save_with_gifts(gifts: [numbered_kiosk(1), anns_chapel])
  for (name, garbled) in garbled_names(json.encode(whole)) {
    found = read_entry(garbled) else panic("the rest can be read")
    is_known = found.is_damaged
      or found.sheets.values().has(lost_sheet)
      or (found.order is some(order) and order != whole.order and order.house() is none)
      or found.gifts.any((id, gift) => gift.id() != id)
    expect (name, is_known) == (name, true)
    hit = whole.sheets.keys().count(id => {
      found.sheets.get(id) != whole.sheets.get(id)
        or found.gifts.get(id) != whole.gifts.get(id)
        or (name != "built" and found.built.has(id) != whole.built.has(id))
        or (id == order_id and found.order != whole.order)
    })

    expect hit <= 1
  }
}

test "a label is known to be garbled if it names a friend's house that has left no other trace" {
  text =
    json.encode(save_with_gifts()).replace("{zoes_kiosk.id()}\"]", "{numbered_kiosk(2).id()}\"]")
  expect read_entry(text) is some(found) and found.is_damaged
}
