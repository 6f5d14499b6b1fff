// Steps and questions for the page tests of the drawing board.
import json
import test_tabs { BrowserTab, css }
import ../design/draft { Draft }
import ../design/drafts { pictured }
import ../mail/gifts { Words }
import ../wall/puzzle { letter }
import ../wall/samples { bricks_in }
import ./mason { drag, tap }
import ./visitor { draft_key, open_page }

pub fn go_to_board(tab: BrowserTab) {
  for button in ["Catalog", "Drawing board"] { tab.click(button) }
}

// Opens the board on a saved draft, which is quicker than drawing it.
pub fn open_draft(draft: Draft) -> BrowserTab {
  tab = open_page(draft: draft)
  go_to_board(tab)
  tab
}

pub fn saved_draft(tab: BrowserTab) -> Draft {
  json.try_decode<Draft>(tab.stored(:local, draft_key) else "") else panic("a draft was saved")
}

pub fn saved_picture(tab: BrowserTab) -> Text { pictured(saved_draft(tab)) }

pub fn hold(tab: BrowserTab, name: Str) {
  if tab.attribute("Color {name}", "aria-pressed") != "true" { tab.click("Color {name}") }
}

// Draws the Kiosk's plan and stamps by hand, with bricks such as "Aaa.Bb".
pub fn draw_kiosk(tab: BrowserTab, bricks: Str = "BbbCccc\nA.Bbb.C\nAaaaB.C") {
  tab.type("Width", "7")
  tab.type("Height", "3")
  for brick in bricks_in(bricks) {
    hold(tab, letter(brick.parcel))
    drag(tab, brick.span.row, brick.span.start, brick.span.end - 1)
  }

  for (pen, row, column) in [("Window", 1, 1), ("Door", 1, 5)] {
    tab.click(pen)
    tap(tab, row, column)
  }

  tab.click("Stamp")
  for column in [0, 4, 6] { tap(tab, 2, column) }
}

pub fn standing(tab: BrowserTab) -> List<Text> {
  tab.texts(css(".standing [role=status] :is(h3, p, li)"))
}

// Each slip's letter and lengths, as in "A41".
pub fn slips_shown(tab: BrowserTab) -> Text {
  tab.texts(css(".slip b"))
    .map(name => name + tab.texts(css(".slip[data-parcel={name}] .item")).join(""))
    .join(" ")
}

// Whether the board marks just these spans, as faults of this kind. Each has a row, a start and an
// end.
pub fn marks_just(tab: BrowserTab, kind: Str, spans: [(Int, Int, Int)]) -> Bool {
  tab.count(css(".undone > *, .wrong > *")) == spans.size and spans.all(((row, start, end)) => {
    place = "[x='{start * 48 + 3}'][y='{row * 38 + 3}'][width='{(end - start) * 48 - 6}']"
    tab.count(css(".{kind} > {place}")) == 1
  })
}

pub fn address(tab: BrowserTab, words: Words) {
  tab.type("The house's name", words.name)
  tab.type("Your name", words.sender)
  tab.type("Postcard message", words.message)
  tab.click("Get the link")
}

// The link that's on show, without its site.
pub fn link_shown(tab: BrowserTab) -> Text {
  (site, some(carried)) = tab.value("Link").cut_text("/#") else panic("a link has a fragment")
  expect site.starts_with("http")
  "/#{carried}"
}

pub fn color_in_hand(tab: BrowserTab) -> Text {
  tab.texts(css(".colors [aria-pressed=true]")).join("")
}
