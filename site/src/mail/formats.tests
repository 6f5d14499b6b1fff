import ./presents { anns_chapel, zoes_kiosk }

test "any words come through a link unchanged, and the link needs no escapes" (words: Words) {
  gift = Gift { ..zoes_kiosk, words }
  expect read_link(write_link(gift)) == gift
  expect write_link(gift).bytes.all(it => it is 'a'..='z' | 'A'..='Z' | '0'..='9' | '-' | '_')
}

test "any words and any model come through a link unchanged, and it needs no escapes" (
  words: Words,
  model: Text,
) {
  gift = Gift { ..anns_chapel, words, front: :modeled(model) }
  expect read_link(write_link(gift)) == gift
  expect write_link(gift).bytes.all(it => it is 'a'..='z' | 'A'..='Z' | '0'..='9' | '-' | '_' | '.')
}

test "a link is refused wherever it's cut, and whichever character is lost or changed" {
  link = write_link(each(zoes_kiosk, anns_chapel))
  for at in 0..link.size {
    expect read_link(link[..at]) is none
    for other in ["", "A", "a", "0", "_", "é", "%", "."] {
      garbled = link[..at] + other + link[at + 1..]
      expect garbled == link or read_link(garbled) is none
    }
  }

  expect read_link(link + "0") is none and read_link(model_mark + link) is none
}

test "a link that has already been mailed still opens" {
  link = "g2gDM7k99qMDxg1gwFfqgt8ndVkAAgRBAYLfJ3VZBAIBQgMDgt8ndVkGAgFCBAGEsgr_blLRmPvAfrEDogWNJQZV"
    + "LHuoijr-AgIBAAEDBgEBBQeDFizfMDp0WDBUZWEgYXQgNCwgInNoYXJwIiAmIDxiPjEwMCU8L2I-IFt5b3Vyc10g"
    + "IzE_IPCfp7FMWm_DqydzIEtpb3NrRue-juWSsg90901ac1e312b35abc9f70260e258197"
  expect read_link(link) == zoes_kiosk
}

test "a link that has already been passed on, with a model, still opens" {
  link = ".hGgDM7nR1j32pwPGDWDAV-qC3yd1WQABAUMCAgKC3yd1WQICAkMDAgGC3yd1WQcEAkMDAwKC3yd1WQAFA0MDAQG"
    + "C3yd1WQQGAkECgt8ndVkKBgFDAgICgt8ndVkGBwJEBAMDAeBGY2hhcGVsgxYs3zA6dE1NaW5kIHRoZSBiZWxsSlR"
    + "oZSBDaGFwZWxDQW5uc298c4d5fd13b188937486c13e398152"
  expect read_link(link) == anns_chapel
}

test "a gift can't be read with both a facade and a model, or with neither" {
  text = json.encode(zoes_kiosk)
  expect json.try_decode<Gift>(text) == zoes_kiosk
  changed = each(`"model":"shed","facade":`, `"facet":`)
  expect json.try_decode<Gift>(text.replace(`"facade":`, changed)) is none
}

test "a modeled gift is saved with its model, and no facade" {
  text = `{"words":{"name":"Shed","sender":"Ann","message":""},"model":"shed","slips":[]}`
  gift = Gift { words: Words { name: "Shed", sender: "Ann" }, front: :modeled("shed"), slips: [] }
  expect json.encode(gift) == text and json.try_decode<Gift>(text) == gift
}
