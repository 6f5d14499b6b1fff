// Steps and questions for the page tests of the catalog.
import test_tabs { BrowserTab, becomes_true, css }

pub fn choose(tab: BrowserTab, name: Str) {
  tab.click("Catalog")
  tab.click("Open {name}")
}

// What the catalog says under a house's picture.
pub fn label_of(tab: BrowserTab, id: Str) -> Text {
  tab.click("Catalog")
  label = tab.texts(css("#about-{id}")).join("")
  tab.click("Close")
  label
}

// Each house in the catalog by its name, with its label and what its picture shows.
pub fn catalog_shown(tab: BrowserTab) -> Map<Text, Text> {
  tab.click("Catalog")
  shown = Map.of(tab.texts(css(".listing b")), name => {
    listing = ".listing[aria-label=\"Open {name}\"]"
    words = tab.texts(css("{listing} :is(.stamp, small)")).join(" ")
    (name, "{words}, {tab.count(css("{listing} svg *"))} shapes")
  })

  tab.click("Close")
  shown
}

// The names and senders that the catalog has under "From friends".
pub fn friends(tab: BrowserTab) -> List<Text> {
  tab.click("Catalog")
  (names, senders) = (tab.texts(css(".friends .listing b")), tab.texts(css(".friends .sender")))
  tab.click("Close")
  List.filled_by(names.size, i => "{names[i]} {senders[i]}")
}

pub fn throw_house_out(tab: BrowserTab, name: Str) {
  for button in ["Catalog", "Throw out {name}", "Throw it out", "Close"] { tab.click(button) }
}

pub fn order(tab: BrowserTab, size: Str) {
  tab.click("Catalog")
  tab.click(size)
  await_delivery(tab)
}

pub fn await_delivery(tab: BrowserTab) {
  expect becomes_true(60s, () => tab.count(css(".catalog")) == 0)
  expect tab.texts(css(".caption h2")) == ["Special Order"]
}
