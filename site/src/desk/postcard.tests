import json
import test_tabs { BrowserTab, css, open_tab }
import ../design/drafts { kiosk }
import ../hints/deductions { reason_out }
import ../mail/presents { gift_of, link_to, zoes_kiosk, zoes_words }
import ../saving/entries { Entry }
import ../testing/designer {
  address, go_to_board, link_shown, open_draft, saved_draft, slips_shown,
}
import ../testing/mason { caption, clear_wall, drawn_wall, finish_wall, sender_shown }
import ../testing/old_saves { first_save }
import ../testing/shopper { choose, friends, label_of, order, throw_house_out }
import ../testing/visitor { all_stored, key_of, open_page }
import ../works/catalog { houses }

with test_tabs

const anns_words = Words { name: "The Potting Shed", sender: "Ann", message: "Beat my time" }

fn fields(tab: BrowserTab) -> List<Text> {
  ["The house's name", "Your name", "Postcard message"].map(label => tab.value(label))
}

fn shows_form(tab: BrowserTab) -> Bool { tab.count(css("dialog.mail")) == 1 }

fn postcard(tab: BrowserTab) -> List<Text> { tab.texts(css(".postcard :is(p, button)")) }

// The slips, and the place of each one's stamp on the wall.
fn puzzle_shown(tab: BrowserTab) -> List<Text> {
  [slips_shown(tab)] + tab.texts(css(".slip b")).map(name => {
    tab.attribute(css(".easel g:has(> .stamp[data-parcel={name}])"), "transform")
      else panic("a stamp has a place")
  })
}

// Returns the link, and expects that making it has changed nothing that's saved.
fn pass_it_on(tab: BrowserTab, words: Words) -> Text {
  before = all_stored(tab)
  tab.click("Pass it on")
  address(tab, words)
  link = link_shown(tab)
  tab.click("Copy the link")
  expect tab.copied() == tab.value("Link")
  tab.click("Done")
  expect all_stored(tab) == before
  link
}

test "a passed-on Shed is a house of its own, with the sender's words" {
  set_time_limit(120s)
  ann = open_tab("/", browser: "ann")
  finish_wall(ann)
  tab = open_tab(pass_it_on(ann, anns_words))
  expect caption(tab) == "The Potting Shed: 0 of 8 bricks laid" and sender_shown(tab) == "from Ann"
  expect slips_shown(tab) == "A43 B32 C4221" and not tab.screen().contains("Beat my time")
  finish_wall(tab)
  expect drawn_wall(tab) == "BbAaaa/BbbAaa/Cc.Cc./CCccc."
  expect postcard(tab) == ["Beat my time", "— Ann", "Pass it on", "Next: The Potting Shed"]
  expect label_of(tab, "shed") == "8 bricks in 3 parcels"
  tab.click("Next: The Potting Shed")
  expect caption(tab) == "The Potting Shed: 0 of 8 bricks laid" and sender_shown(tab) is none
}

test "the sender's own link opens bare, and Pass it on comes and goes with the postcard" {
  tab = open_page(earlier: first_save)
  tab.visit(pass_it_on(tab, anns_words))
  expect caption(tab) == "The Potting Shed: 0 of 8 bricks laid" and not tab.is_visible("Pass it on")
  expect friends(tab) == ["The Potting Shed from Ann"] and label_of(tab, "shed") == "Built"
  tab.click("Catalog")
  tab.click(css(".listing:has(#about-shed)"))
  expect caption(tab) == "The Potting Shed: 8 of 8 bricks laid"
  clear_wall(tab)
  expect postcard(tab) == [] and not tab.is_visible("Pass it on")
  tab.click("Undo")
  expect tab.is_visible("— Mr. Pell") and tab.is_visible("Pass it on")
}

test "a passed-on order outlasts the sender's, and leaves the friend's own alone" {
  set_time_limit(120s)
  ann = open_tab("/", browser: "ann")
  order(ann, "Small")
  sent = puzzle_shown(ann)
  finish_wall(ann)
  link = pass_it_on(ann, Words { name: "Tuesday's wall", sender: "Ann" })
  order(ann, "Small")
  expect puzzle_shown(ann) != sent

  tab = open_page(earlier: first_save)
  choose(tab, "Special Order")
  own = puzzle_shown(tab)
  tab.visit(link)
  expect caption(tab).starts_with("Tuesday's wall:") and puzzle_shown(tab) == sent
  expect tab.count(css("dialog[open]")) == 0 and tab.is_disabled("Start over")
  choose(tab, "Special Order")
  expect caption(tab) == "Special Order: 2 of 16 bricks laid" and puzzle_shown(tab) == own
}

test "a friend's house goes on without the postcard that it came with, and can go on again" {
  set_time_limit(120s)
  ben = open_tab(
    link_to(gift_of(kiosk, Words { ..zoes_words, message: "Tea at 4" })),
    browser: "ben",
  )
  finish_wall(ben)
  link = pass_it_on(ben, Words { name: "Zoë's Kiosk", sender: "Ben", message: "Your turn" })
  expect postcard(ben)[..2] == ["Tea at 4", "— 美咲"]
  throw_house_out(ben, "Zoë's Kiosk")

  tab = open_tab(link)
  expect caption(tab).starts_with("Zoë's Kiosk:") and sender_shown(tab) == "from Ben"
  finish_wall(tab)
  expect postcard(tab)[..2] == ["Your turn", "— Ben"]
  save = all_stored(tab).values().join("")
  for text in [tab.screen(), save] {
    expect text.contains("Your turn")
      and not text.contains("美咲")
      and not text.contains("Tea at 4")
  }

  ben.visit(pass_it_on(tab, Words { name: "Round again", sender: "Cy" }))
  expect friends(ben) == ["Round again from Cy"] and slips_shown(ben) == "A41 B133 C141"
}

test "the form starts afresh each time, has the usual limits, and leaves the draft's words alone" {
  set_time_limit(120s)
  tab = open_draft(kiosk)
  tab.click("Mail it")
  address(tab, Words { name: "Mill", sender: "Ann", message: "Hello" })
  tab.click("Done")
  choose(tab, "The Tollhouse")
  finish_wall(tab)
  tab.click("Pass it on")
  expect fields(tab) == ["The Tollhouse", "", ""]
  words = Words { name: "Toll", sender: "Bo", message: "Hi" }
  for tried in [Words { ..words, sender: "" }, Words { ..words, name: "a".repeat(41) }, words] {
    address(tab, tried)
    expect tab.is_visible("Copy the link") == (tried == words)
  }

  for button in ["Done", "Pass it on"] { tab.click(button) }
  expect fields(tab) == ["The Tollhouse", "", ""] and not tab.is_visible("Copy the link")
  tab.click("Not yet")
  go_to_board(tab)
  tab.click("Mail it")
  expect saved_draft(tab) == kiosk and fields(tab) == ["Mill", "Ann", "Hello"]
}

fn open_with_all_built() -> BrowserTab {
  sheets = Map.of(houses, house => (house.id, reason_out(house.puzzle)))
  open_page(earlier: json.encode(Entry { sheets }))
}

test "Pass it on is there without Next, and its form goes when another tab starts the wall over" {
  set_time_limit(120s)
  (tab, other) = (open_with_all_built(), open_tab("/"))
  expect tab.texts(css(".postcard button")) == ["Pass it on"]
  tab.click("Pass it on")
  expect shows_form(tab)
  clear_wall(other)
  expect not shows_form(tab) and postcard(tab) == []
  other.click("Undo")
  expect not shows_form(tab) and tab.is_visible("Pass it on")
}

test "the form isn't left open over another finished house, or one that a link brings" {
  (tab, other) = (open_page(earlier: first_save), open_tab("/"))
  tab.visit(link_to(zoes_kiosk))
  finish_wall(tab)
  tab.click("Pass it on")
  expect fields(tab) == ["Zoë's Kiosk", "", ""]
  if each(false, true) {
    tab.visit(link_to(zoes_kiosk))
  } else {
    throw_house_out(other, "Zoë's Kiosk")
  }

  expect not shows_form(tab) and tab.is_visible("Pass it on")
}

test "keys that are pressed in the form don't act on the wall" {
  tab = open_tab("/")
  finish_wall(tab)
  before = all_stored(tab)
  tab.click("Pass it on")
  address(tab, anns_words)
  for target in ["Copy the link", "Your name"] { tab.press_in(target, "ctrl+z") }
  expect shows_form(tab) and all_stored(tab) == before
  tab.press("escape")
  tab.press("ctrl+z")
  expect postcard(tab) == []
}

test "the largest house is passed on from a phone, and outlasts a reload when it arrives" {
  set_time_limit(120s)
  ann = open_with_all_built()
  ann.resize(320, 640)
  choose(ann, "Lord Ansty's Folly")
  words = Words { name: "🧱".repeat(40), sender: "🧱".repeat(40), message: "🧱".repeat(200) }
  tab = open_tab(pass_it_on(ann, words), browser: "friend")
  tab.reload()
  expect caption(tab).starts_with(words.name) and tab.is_disabled("Start over")
  expect puzzle_shown(tab) == puzzle_shown(ann) and tab.count(css(".easel .roof")) == 3
}

test "the Shed is always passed on by the same link, and arrives under the same key" {
  tab = open_tab("/")
  finish_wall(tab)
  link = pass_it_on(tab, Words { name: "The Potting Shed", sender: "Ann" })
  expect link
    == "/#.hGgDM7nR1j32owPGDWDAV-qC3yd1WQIABEEDgt8ndVkAAQNBAoLfJ3VZBAMEQwICAeBEc2hlZIMWLN8wOnRAUFRo"
      + "ZSBQb3R0aW5nIFNoZWRDQW5uf213a903cb01ed79be7ffc86a1303083"
  tab.visit(link)
  expect all_stored(tab).has(key_of("friend-f213a903cb01ed79be7ffc86a1303083"))
}
