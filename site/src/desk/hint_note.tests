import test_tabs { css, open_tab }
import ../hints/hint { find_hint }
import ../testing/mason { bare_shed, drag, drawn_wall, take_hint, tap }
import ../wall/sheet { Sheet }
import ../works/catalog { houses }

with test_tabs

test "a hint asks, then explains, and changes the wall only when it's told to" {
  tab = open_tab("/")
  tab.click("Hint")
  expect tab.texts(css(".hint h3")) == ["Where can B's stamped 3 lie?"]
  expect tab.count(css(".ring[cx='24'][cy='57']")) == 1 and tab.count(css(".place")) == 0
  tab.click("Show me")
  expect tab.texts(css(".conclusion")) == ["So it's this 3, from parcel B."]
  expect tab.count(css(".place[x='3'][y='41'][width='138']")) == 1
  expect drawn_wall(tab) == bare_shed
  tab.click("Mark it")
  expect drawn_wall(tab) == "....../Bbb.../....../......" and tab.count(css(".hint")) == 0
}

test "a hint stays while it's followed by hand, and goes at any other move" {
  tab = open_tab("/")
  tab.click("Hint")
  tab.click("Paint")
  drag(tab, 1, 0, 1)
  expect tab.count(css(".hint")) == 1
  tap(tab, 0, 0)
  expect tab.count(css(".hint")) == 0 and tab.count(css(".ring")) == 0
}

test "hints finish the wall, even from a wrong start" {
  set_time_limit(120s)
  tab = open_tab("/")
  drag(tab, 0, 0, 3)
  drag(tab, 2, 0, 1)
  tab.click("Hint")
  expect tab.count(css(".caveat")) == 1
  tab.click("Leave it to me")
  for _ in 0..12 {
    if not tab.is_disabled("Hint") { take_hint(tab) }
  }

  expect drawn_wall(tab) == "BbAaaa/BbbAaa/Cc.Cc./CCccc."
}

test "a dismissed brick has its reason, and shows on the wall when it's pointed at" {
  tab = open_tab("/")
  for (row, from, to) in [(0, 2, 5), (1, 3, 5), (1, 0, 2), (0, 0, 1), (3, 1, 4), (3, 0, 0)] {
    drag(tab, row, from, to)
  }

  tab.click("Hint")
  tab.click("Show me")
  expect tab.texts(css(".objection")) == ["It would put a joint directly above another."]
  expect tab.attribute(css(".dismissal circle"), "cx") == "8"
  tab.hover(css(".dismissal"))
  expect tab.count(css(".dismissed .place[x='3'][y='79'][width='42']")) == 1
}

test "the note shows the whole of each hint's argument" {
  set_time_limit(120s)
  tab = open_tab("/")
  house = houses[3]
  tab.click("Catalog")
  tab.click("Open {house.name}")
  var sheet = Sheet(house.puzzle)
  while find_hint(house.puzzle, sheet, sheet) is some(hint) {
    tab.click("Hint")
    tab.click("Show me")
    lines: List<Text?> = [wording.setting(hint), wording.source(hint), wording.conclusion(hint)]
    expect tab.texts(css(".hint h3")) == [wording.question(hint)]
    expect tab.texts(css(".hint p")) == lines.filter_map(line => line)
    expect tab.count(css(".dismissal")) == hint.dismissals.size
    for dismissal in hint.dismissals {
      span = dismissal.span
      label = "Not a {span.length()} from row {span.row + 1}, column {span.start + 1}"
      expect tab.texts(css("li:has([aria-label='{label}']) .objection"))
        == [wording.objection(hint, dismissal)]
    }

    tab.click("Mark it")
    sheet = sheet.with_marks(hint.deduction.marks)
  }
}

test "a hint that corrects a wrong mark comes before the plainest one" {
  tab = open_tab("/")
  drag(tab, 3, 0, 1)
  tab.click("Hint")
  expect tab.texts(css(".hint h3")) == ["Where can C's stamped 4 lie?"]
}
