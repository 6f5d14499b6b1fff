// Where the notices of lost work are, and how long they stay.
import test_tabs { BrowserTab, css, open_tab, wait }
import ../mail/presents { link_to, zoes_kiosk }
import ../testing/damage { all_lost, notices, part_lost, wall_lost }
import ../testing/designer { go_to_board }
import ../testing/mason { caption, drag, take_hint }
import ../testing/old_saves { first_save, labeled_save }
import ../testing/shopper { choose, order, throw_house_out }
import ../testing/visitor {
  Device, draft_key, earlier_key, key_of, notes_key, open_page, opened_key,
}

with test_tabs

fn is_on_screen(tab: BrowserTab, target: Str, width: Int, height: Int) -> Bool {
  tab.bounding_boxes(target).all(box => {
    0.0 <= box.x <= F64(width) - box.width and 0.0 <= box.y <= F64(height) - box.height
  })
}

const alerts = css("aside [role=alert]")

test "on a phone, the news of a lost save is in sight, and stays until it's dismissed" {
  set_time_limit(120s)
  (width, height) = each((375, 553), (360, 560), (844, 340))
  tab = open_page(earlier: labeled_save[..100], device: Device { width, height, has_touch: true })
  expect notices(tab) == [all_lost] and is_on_screen(tab, alerts, width, height)
  drag(tab, 0, 2, 5)
  expect caption(tab) == "The Potting Shed: 1 of 8 bricks laid" and notices(tab) == [all_lost]
  choose(tab, "The Tollhouse")
  expect notices(tab) == [all_lost]
  tab.click("Dismiss")
  expect notices(tab) == []
  take_hint(tab)
  tab.reload()
  expect notices(tab) == []
  choose(tab, "The Potting Shed")
  expect caption(tab) == "The Potting Shed: 1 of 8 bricks laid"
}

// This has lost a name, a friend's house, the order that was open, and the wall in its place.
const ruined_save =
  `{"last_opened":"special","sheets":{"shed":0,"shex":0},"order":0,"built":["inn"],`
    + `"gifts":{"friend-0123456789abcdef0123456789abcdef":0}}`

test "every notice of lost work appears on the screen, however far the page has been scrolled" {
  set_time_limit(120s)
  (width, height) = each((320, 480), (568, 320), (844, 340), (768, 950), (1024, 500), (1280, 800))
  phone = Device { width, height, has_touch: true }
  tab = open_page(earlier: `{"last_opened":"special"}`, device: phone)
  is_at_board = each(false, true)
  if is_at_board { go_to_board(tab) }
  for distance in [0.0, 300.0, 5000.0] {
    tab.scroll_by(css("body"), 0.0, distance)
    wait(1s)
    tab.store(:local, earlier_key, ruined_save)
    tab.store(:local, draft_key, "lost in the mail")
    expect notices(tab).size == if is_at_board { 3 } else { 4 }
    expect is_on_screen(tab, alerts, width, height)
    for key in [earlier_key, draft_key] { tab.store(:local, key, none) }
  }

  tab.store(:local, earlier_key, ruined_save)
  tab.store(:local, draft_key, "lost in the mail")
  tab.reload()
  expect is_on_screen(tab, alerts, width, height)
  tab.click("Catalog")
  expect tab.count(css(".offer [role=status]"), showing: "Send for another") == 1
  expect is_on_screen(tab, css(".offer [role=status]"), width, height)
}

type Step = other_tab | order | open | mark | undo | board | link | throw_out

test "whatever is done, a notice about the whole save stays, and once dismissed it stays away" {
  set_time_limit(240s)
  (key, text, news) = each(
    (earlier_key, "lost in the mail", all_lost),
    (earlier_key, labeled_save.replace("order", "ordex"), part_lost),
    (key_of("shed"), `{"built":["shed"],"sheetz":{}}`, part_lost),
  )
  tab = open_tab("/")
  tab.store(:local, key, text)
  tab.set_storage_full(each(false, true))
  for expected in [[Text(news)], List<Text>()] {
    for step in Step.all {
      match step {
        :mark => take_hint(tab)
        :undo => tab.click("Undo")
        :open => choose(tab, "The Tollhouse")
        :board => go_to_board(tab)
        :link => tab.visit(link_to(zoes_kiosk))
        :throw_out => throw_house_out(tab, zoes_kiosk.words.name)
        :order => order(tab, "Small")
        :other_tab => take_hint(open_tab("/"))
      }

      expect (step, notices(tab)) == (step, expected)
    }

    if expected != [] { tab.click(css("aside button", text: "Dismiss")) }
  }
}

test "a link doesn't hide the news of a damaged save" {
  (text, news) =
    each((first_save.cut_text(`"special"`).0, part_lost), ("lost in the mail", all_lost))
  open_page(earlier: text).close()
  tab = open_tab(link_to(zoes_kiosk))
  expect caption(tab).starts_with("Zoë's Kiosk") and notices(tab) == [news]
  take_hint(tab)
  expect notices(tab) == [news]
}

test "new damage is told, even after a dismissal" {
  tab = open_tab("/")
  for next in ["The Tollhouse", "Thimble Cottage"] {
    take_hint(tab)
    choose(tab, next)
  }

  for (id, news) in [("shed", part_lost), ("tollhouse", all_lost)] {
    tab.store(:local, key_of(id), "lost in the mail")
    tab.reload()
    expect notices(tab) == [news]
    tab.click("Dismiss")
    tab.reload()
    expect notices(tab) == []
  }

  choose(tab, "The Potting Shed")
  expect caption(tab) == "The Potting Shed: 0 of 8 bricks laid" and notices(tab) == [wall_lost]
}

test "damage that was dismissed on an earlier version of the page isn't told again" {
  var stored = Map<Text, Text>()
  stored[earlier_key] = labeled_save.replace("order", "ordex")
  for key in [key_of("shed"), opened_key] { stored[key] = "lost in the mail" }
  expect notices(open_page(stored: stored, browser: "untold")) == [part_lost]
  stored[notes_key] =
    `{"arrivals":[],"built":[],"told":["90b5057bfb43cd92","82a6448e6a8b19de","notes"]}`
  expect notices(open_page(stored: stored)) == []
}
