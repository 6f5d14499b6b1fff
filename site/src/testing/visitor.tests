// Prepares a browser for a page test, and reads back what the page has stored in it.
import json
import test_tabs { BrowserTab, open_blank_tab }
import ../design/draft { Draft }
import ../mail/presents { link_to, numbered_kiosk }
import ../saving/entries { Entry }

// These are spelled out, and not imported, so that a test fails if the page changes one.
pub const earlier_key = "wall-by-mail"
pub const opened_key = "wall-by-mail-opened"
pub const notes_key = "wall-by-mail-notes"
pub const draft_key = "wall-by-mail-draft"

pub fn key_of(id: Str) -> Text { "wall-by-mail/{id}" }

pub data Device { width: Int, height: Int, has_touch: Bool }

// Opens the page in a browser that has only what's given here: an `earlier` save, a `draft`, and
// any other texts that are `stored`, by their keys. For a second tab, use `open_tab`.
pub fn open_page(
  address: Str = "/",
  earlier: Str? = none,
  draft: Draft? = none,
  stored: Map<Text, Text> = Map(),
  device: Device? = none,
  browser: Str = "tab",
) -> BrowserTab {
  tab = open_blank_tab(browser: browser)
  if device is some(screen) {
    if screen.has_touch { tab.add_touch_screen() }
    tab.resize(screen.width, screen.height)
  }

  for key in tab.stored_keys(:local) { tab.store(:local, key, none) }
  for key, text in stored { tab.store(:local, key, text) }
  if earlier is some(text) { tab.store(:local, earlier_key, text) }
  if draft is some(drawn) { tab.store(:local, draft_key, json.encode(drawn)) }
  tab.visit(address)
  tab
}

// All that the browser keeps from one visit to the next, by its key.
pub fn all_stored(tab: BrowserTab) -> Map<Text, Text> {
  Map.of(tab.stored_keys(:local), key => (key, tab.stored(:local, key) else panic("it's listed")))
}

pub fn stored_share(tab: BrowserTab, id: Str) -> Text {
  tab.stored(:local, key_of(id)) else panic("it was saved")
}

pub fn open_with_20_gifts() -> BrowserTab {
  var saved = Entry {}
  for gift in List.filled_by(19, numbered_kiosk) { saved.gifts[gift.id()] = gift }

  tab = open_page(earlier: json.encode(saved))
  tab.visit(link_to(numbered_kiosk(19)))
  tab
}
