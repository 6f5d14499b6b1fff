// The page on screens of every width.
import test_tabs { BrowserTab, css, open_tab }
import ./design/drafts { kiosk }
import ./mail/gifts { Words }
import ./mail/presents { gift_of, link_to }
import ./testing/designer { address, go_to_board }
import ./testing/mason { caption, finish_wall, sender_shown }
import ./testing/shopper { choose }
import ./testing/visitor { Device, open_page }

with test_tabs

const longest_words = Words {
  name: "W".repeat(40),
  sender: "W".repeat(40),
  message: "W".repeat(200),
}

// Nothing scrolls sideways, and each tool is whole and within the paper that it's on.
fn fits(tab: BrowserTab, width: Int) -> Bool {
  paper = tab.bounding_box(css(".site"))
  not tab.overflows_horizontally(css("html, dialog[open], .toolbar, .tools, .toolbar button"))
    and paper.x + paper.width <= F64(width)
    and tab.bounding_boxes(css(".toolbar button"))
      .all(box => paper.x <= box.x <= paper.x + paper.width - box.width)
}

test "a narrow touch screen doesn't scroll sideways, and shows every tool whole" {
  set_time_limit(120s)
  width = each(320, 344)
  tab = open_page(device: Device { width, height: 640, has_touch: true })
  expect tab.texts(css(".tools button")) == ["Lay", "Joint", "Paint", "Erase"] and fits(tab, width)
  tab.click("Catalog")
  expect fits(tab, width)
  tab.click("Drawing board")
  expect fits(tab, width)
  tab.visit(link_to(gift_of(kiosk, longest_words)))
  expect fits(tab, width)
}

// These are common phones and tablets, and both sides of each width at which the layout changes.
const widths = [
  320, 332, 344, 360, 375, 390, 412, 480, 560, 561, 600, 640, 768, 1000, 1001, 1100, 1280,
]

type Screen = hint | catalog | help | question | postcard | board | mail_form

test "every screen fits every width from 320 up, with touch or a mouse" {
  set_time_limit(240s)
  tab = open_page(
    address: link_to(gift_of(kiosk, longest_words)),
    earlier: "lost in the mail",
    draft: kiosk,
    device: Device { width: 1280, height: 800, has_touch: each(true, false) },
  )
  var misfits = List<(Screen, Int)>()
  for screen in Screen.all {
    match screen {
      :hint => {
        choose(tab, "Lord Ansty's Folly")
        for button in ["Parcel A", "Hint", "Show me"] { tab.click(button) }
      }
      :catalog => tab.click("Catalog")
      :help => for button in ["Close", "Controls"] { tab.click(button) }
      :question => {
        tab.press("escape")
        for button in ["Catalog", "Throw out {longest_words.name}"] { tab.click(button) }
      }
      :postcard => {
        for button in ["Keep it", "Open {longest_words.name}"] { tab.click(button) }
        finish_wall(tab)
      }
      :board => go_to_board(tab)
      :mail_form => {
        tab.click("Mail it")
        address(tab, longest_words)
      }
    }

    for width in widths {
      tab.resize(width, 640)
      if not fits(tab, width) { misfits.push((screen, width)) }
    }
  }

  expect misfits == []
}

test "the largest house fits a phone, with a hint open" {
  tab = open_tab("/")
  tab.resize(360, 740)
  for button in ["Catalog", "Open Lord Ansty's Folly", "Hint", "Show me"] { tab.click(button) }

  expect not tab.overflows_horizontally(css("html"))
  expect tab.texts(css(".slip b")).join("") == "ABCDEFGHJ"
}

test "the longest words fit a phone" {
  tab = open_tab(link_to(gift_of(kiosk, longest_words)))
  tab.resize(320, 640)
  expect caption(tab).starts_with(longest_words.name)
    and sender_shown(tab) == "from {longest_words.sender}"
  wall = tab.bounding_box(css(".easel"))
  for box in tab.bounding_boxes(css(".caption :is(h2, .sender, .count)")) {
    expect box.x >= 0.0 and box.x + box.width <= 320.0 and box.y + box.height <= wall.y
  }

  expect not tab.overflows_horizontally(css("html"))
  finish_wall(tab)
  expect not tab.overflows_horizontally(css("html"))
  tab.click("Catalog")
  tab.click("Throw out {longest_words.name}")
  expect not tab.overflows_horizontally(css("dialog[open]"))
}
