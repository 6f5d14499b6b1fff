import test_tabs { BrowserTab, css, open_tab, wait }
import ./design/draft { Draft }
import ./design/drafts { kiosk, kiosk_beyond_hints, kiosk_with_two_answers, with_bricks }
import ./design/facade { Facade, Opening }
import ./mail/gifts { Gift, Words }
import ./mail/presents { anns_chapel, gift_of, link_to, numbered_kiosk, zoes_kiosk, zoes_words }
import ./testing/designer {
  address, draw_kiosk, go_to_board, link_shown, open_draft, saved_draft, slips_shown,
}
import ./testing/mason { caption, drag, drawn_wall, finish_wall, sender_shown, take_hint }
import ./testing/old_saves { first_save, gifted_save }
import ./testing/shopper { choose, friends, label_of, throw_house_out }
import ./testing/visitor { all_stored, key_of, open_page, open_with_20_gifts, stored_share }
import ./wall/samples { square }
import ./works/catalog { houses }

with test_tabs

fn refusals(tab: BrowserTab) -> List<Text> { tab.texts(css(".toast[data-kind=error]")) }

test "a house that's drawn in one browser is built in another, and costs nothing there" {
  set_time_limit(120s)
  designer = open_tab("/", browser: "designer")
  go_to_board(designer)
  draw_kiosk(designer, bricks: "BbbDddd\nA.Bbb.D\nAaaaB.D")
  designer.click("Mail it")
  address(designer, zoes_words)

  tab = open_page(address: link_shown(designer), earlier: first_save)
  expect tab.texts(css(".caption h2")) == ["Zoë's Kiosk"] and tab.is_disabled("Start over")
  expect slips_shown(tab) == "A41 B133 C141" and not tab.screen().contains("Tea at 4")
  finish_wall(tab)
  expect drawn_wall(tab, columns: 7, rows: 3) == "BbbCccc/A.Bbb.C/AaaaB.C"
  expect tab.texts(css(".postcard :is(p, button)"))
    == [zoes_words.message, "— 美咲", "Pass it on", "Next: The Tollhouse"]
  expect friends(tab) == ["Zoë's Kiosk from 美咲"]
  expect label_of(tab, zoes_kiosk.id()) == "Built" and label_of(tab, "shed") == "Built"
  choose(tab, "The Potting Shed")
  expect caption(tab) == "The Potting Shed: 8 of 8 bricks laid"
  choose(tab, "Special Order")
  expect caption(tab) == "Special Order: 2 of 16 bricks laid"
}

test "the same link opens the house as it was left, and a reload delivers nothing" {
  tab = open_tab(link_to(zoes_kiosk))
  drag(tab, 2, 0, 3)
  choose(tab, "The Tollhouse")
  tab.reload()
  expect caption(tab).starts_with("The Tollhouse") and tab.address() == "/"
  tab.visit(link_to(zoes_kiosk))
  expect drawn_wall(tab, columns: 7, rows: 3).contains("/Aaaa") and friends(tab).size == 1
  tab.visit(link_to(gift_of(kiosk, Words { ..zoes_words, message: "Tea at 5" })))
  expect tab.is_disabled("Start over") and tab.is_disabled("Undo") and friends(tab).size == 2
}

test "a friend's house names its sender above the wall, and no other house does" {
  tab = open_page(earlier: first_save)
  tab.visit(link_to(zoes_kiosk))
  expect sender_shown(tab) == "from 美咲" and not tab.screen().contains("Tea at 4")
  choose(tab, each("The Potting Shed", "Special Order"))
  expect sender_shown(tab) is none
}

test "a link takes the place of the board or the catalog, and leaves the draft alone" {
  tab = open_draft(kiosk_with_two_answers)
  tab.click(each("Catalog", "Start over", "Move the stamps"))
  tab.visit(link_to(zoes_kiosk))
  expect tab.texts(css(".caption h2")) == ["Zoë's Kiosk"] and tab.count(css("dialog[open]")) == 0
  wait(10s)
  expect saved_draft(tab) == kiosk_with_two_answers
}

test "a question about one wall isn't left open over the house that a link brings" {
  tab = open_tab(link_to(zoes_kiosk))
  take_hint(tab)
  tab.visit(link_to(numbered_kiosk(1)))
  drag(tab, 0, 0, 1)
  tab.click(each("Check", "Start over"))
  tab.visit(link_to(zoes_kiosk))
  expect tab.count(css("dialog[open]")) == 0 and not tab.is_disabled("Start over")
}

test "a link that's cut short, garbled or not ready is refused, and changes nothing" {
  link = link_to(zoes_kiosk)
  middle = link.size / 2
  tab = open_page(earlier: first_save, draft: kiosk)
  before = all_stored(tab)
  tab.visit(
    each(
      link[..link.size - 1],
      link[..middle],
      link[..middle] + "!" + link[middle + 1..],
      link[..middle] + (if link[middle] == 'A' { "B" } else { "A" }) + link[middle + 1..],
      link[..middle] + "%E0%A4%A",
      link_to(gift_of(kiosk_with_two_answers, zoes_words)),
      link_to(gift_of(kiosk_beyond_hints, zoes_words)),
    )
  )
  expect refusals(tab).size == 1 and all_stored(tab) == before
  expect caption(tab) == "The Potting Shed: 8 of 8 bricks laid"
  tab.visit(link)
  expect refusals(tab) == [] and caption(tab).starts_with("Zoë's Kiosk")
}

test "a 21st house is refused, but the first of the 20 still opens by its link" {
  tab = open_with_20_gifts()
  before = all_stored(tab)
  tab.visit(link_to(each(zoes_kiosk, anns_chapel)))
  expect refusals(tab) is [refusal] and refusal.contains("Throw one out")
  expect caption(tab).starts_with("Kiosk 19:") and all_stored(tab) == before
  tab.visit(link_to(numbered_kiosk(0)))
  expect caption(tab).starts_with("Kiosk 0:") and friends(tab).size == 20
}

test "if competing links have made 21 houses, each still opens by its link, and a 22nd is refused" {
  tab = open_with_20_gifts()
  rival = open_tab(link_to(zoes_kiosk), browser: "rival")
  tab.store(:local, key_of(zoes_kiosk.id()), stored_share(rival, zoes_kiosk.id()))
  for gift in [numbered_kiosk(0), zoes_kiosk] {
    tab.visit(link_to(gift))
    expect caption(tab).starts_with(gift.words.name) and refusals(tab) == []
  }

  tab.visit(link_to(anns_chapel))
  expect refusals(tab).size == 1 and friends(tab).size == 21
}

test "friends' houses are listed in the order that they came" {
  tab = open_page(earlier: gifted_save)
  for number in [5, 2, 4, 3] { tab.visit(link_to(numbered_kiosk(number))) }
  throw_house_out(tab, "Kiosk 1")
  for number in [1, 2] { tab.visit(link_to(numbered_kiosk(number))) }
  tab.reload()
  expect friends(tab)[1..] == [5, 2, 4, 3, 1].map(number => "Kiosk {number} from Ann")
}

test "links that are opened in two tabs both arrive, and end no other tab's Undo" {
  first = open_tab(link_to(numbered_kiosk(1)))
  take_hint(first)
  second = open_tab(link_to(numbered_kiosk(2)))
  _ = open_tab(link_to(numbered_kiosk(1)))
  expect friends(first) == ["Kiosk 1 from Ann", "Kiosk 2 from Ann"]
  expect caption(second).starts_with("Kiosk 2:") and not first.is_disabled("Undo")
}

test "a house whose stamps leave nothing to lay arrives built" {
  pillars = Draft(Facade(4, 3, :spire))
    .with_opening(Opening { is_door: true, top: 0, left: 1, bottom: 3, right: 4 })
  tab = open_tab(
    link_to(
      gift_of(
        with_bricks(pillars, "A\nB\nC").with_stamps([square(0, 0), square(1, 0), square(2, 0)]),
        zoes_words,
      )
    )
  )
  expect tab.is_visible("— 美咲")
}

test "a house is only thrown out after a yes, and its namesake stays" {
  tab = open_tab(link_to(zoes_kiosk))
  drag(tab, 2, 0, 3)
  tab.visit(link_to(gift_of(kiosk, Words { ..zoes_words, message: "Tea at 5" })))
  tab.click("Catalog")
  newer = css(".gift:nth-child(2) > [aria-label^=Throw]")
  for button in [newer, "Keep it"] { tab.click(button) }
  expect tab.count(css(".gift")) == 2
  for button in [newer, "Throw it out"] { tab.click(button) }
  tab.reload()
  expect caption(tab).starts_with("The Potting Shed") and friends(tab).size == 1
  choose(tab, "Zoë's Kiosk")
  expect drawn_wall(tab, columns: 7, rows: 3).contains("/Aaaa")
}

test "a house's wall and label are thrown out with it" {
  tab = open_tab(link_to(zoes_kiosk))
  finish_wall(tab)
  throw_house_out(tab, "Zoë's Kiosk")
  expect not all_stored(tab).any((key, text) => (key + text).contains(zoes_kiosk.id()))
  tab.visit(link_to(zoes_kiosk))
  expect tab.is_disabled("Start over") and label_of(tab, zoes_kiosk.id()) == "8 bricks in 3 parcels"
}

test "throwing out one of 20 friends' houses makes room for another" {
  tab = open_with_20_gifts()
  throw_house_out(tab, "Kiosk 7")
  tab.visit(link_to(zoes_kiosk))
  expect caption(tab).starts_with("Zoë's Kiosk") and friends(tab).size == 20
}

test "Undo doesn't carry one house's work to another, when a house goes or comes back" {
  shed = houses[0].puzzle
  facade = Facade(6, 4, :gable)
    .with_opening(Opening { is_door: false, top: 2, left: 2, bottom: 3, right: 3 })
    .with_opening(Opening { is_door: true, top: 2, left: 5, bottom: 4, right: 6 })
  copy_of_shed = link_to(Gift { words: zoes_words, front: :drawn(facade), slips: shed.slips })
  (tab, other) = (open_tab("/"), open_tab("/"))
  take_hint(tab)
  tab.visit(copy_of_shed)
  take_hint(tab)
  throw_house_out(if each(false, true) { tab } else { other }, "Zoë's Kiosk")
  expect caption(tab) == "The Potting Shed: 1 of 8 bricks laid" and tab.is_disabled("Undo")
  take_hint(tab)
  tab.visit(copy_of_shed)
  expect caption(tab) == "Zoë's Kiosk: 0 of 8 bricks laid" and tab.is_disabled("Undo")
}

test "a yes about a house that another tab has thrown out does nothing to the one in its place" {
  (tab, other) = (open_tab("/"), open_tab("/"))
  for link in ["/", link_to(zoes_kiosk)] {
    tab.visit(link)
    tab.press_in(css(".easel"), "up")
    tab.press("1")
  }

  (question, yes) = each(("Check", "Rub them out"), ("Start over", "Clear the wall"))
  tab.click(question)
  throw_house_out(other, "Zoë's Kiosk")
  before = all_stored(tab)
  tab.click(yes)
  expect all_stored(tab) == before and caption(tab).starts_with("The Potting Shed")
}
