// The page on screens of every width.
import test_tabs { BrowserTab, css, open_blank_tab }
import ./design/drafts { kiosk }
import ./mail/gifts { Words }
import ./mail/presents { gift_of, link_to }

with test_tabs

const longest_words = Words {
  name: "W".repeat(40),
  sender: "W".repeat(40),
  message: "W".repeat(200),
}

// Nothing scrolls sideways, and each tool is whole and within the paper that it's on.
fn fits(tab: BrowserTab, width: Int) -> Bool {
  paper = tab.bounding_box(css(".site"))
  not tab.overflows_horizontally(css("html, dialog[open], .toolbar, .tools, .toolbar button"))
    and paper.x + paper.width <= F64(width)
    and tab.bounding_boxes(css(".toolbar button"))
      .all(box => paper.x <= box.x <= paper.x + paper.width - box.width)
}

test "a narrow touch screen doesn't scroll sideways, and shows every tool whole" {
  set_time_limit(120s)
  (tab, width) = (open_blank_tab(), each(320, 344))
  tab.add_touch_screen()
  tab.resize(width, 640)
  tab.visit("/")
  expect tab.texts(css(".tools button")) == ["Lay", "Joint", "Paint", "Erase"] and fits(tab, width)
  tab.click("Catalog")
  expect fits(tab, width)
  tab.click("Drawing board")
  expect fits(tab, width)
  tab.visit(link_to(gift_of(kiosk, longest_words)))
  expect fits(tab, width)
}
