import json
import test_tabs { css, open_tab, wait }
import ../testing/mason { clear_wall, finish_wall, take_hint }
import ../testing/shopper { await_delivery, label_of, order }
import ../testing/visitor { open_page }

with test_tabs

test "an order of any size outlasts a reload, and hints can finish it" {
  set_time_limit(120s)
  tab = open_tab("/")
  order(tab, each("Small", "Medium", "Large"))
  lengths = tab.texts(css(".item"))
  tab.reload()
  expect tab.texts(css(".item")) == lengths
  finish_wall(tab)
  expect tab.is_visible("— The Brickworks")
}

test "the three sizes stay on one line on a phone, even while one is being packed" {
  tab = open_tab("/")
  tab.resize(each(320, 360, 390, 430), 740)
  tab.click("Catalog")
  for is_packing in [false, true] {
    if is_packing { tab.click("Large") }
    tops = ["Small", "Medium", "Large"].map(size => tab.bounding_box(size).y)
    expect tops.all(top => top == tops[0])
    expect not tab.overflows_horizontally(css(".offer:has([aria-busy])"))
    expect tab.is_visible("Packing your parcels…") == is_packing
  }
}

test "a half-built order is only replaced with the player's consent" {
  tab = open_tab("/")
  order(tab, "Small")
  take_hint(tab)
  tab.click("Catalog")
  tab.click("Small")
  tab.click("Keep it")
  wait(10s)
  expect tab.is_visible("Send for a newly packed wall.")
  tab.click("Small")
  tab.click("Send it back")
  await_delivery(tab)
  expect tab.is_disabled("Start over") and tab.is_disabled("Undo")
}

test "a built order keeps its label until it's replaced, which needs consent if it's half-built" {
  set_time_limit(120s)
  tab = open_tab("/")
  order(tab, "Small")
  finish_wall(tab)
  is_played_again = each(true, false)
  if is_played_again {
    clear_wall(tab)
    take_hint(tab)
  }

  expect label_of(tab, "special") == "Built"
  for button in ["Catalog", "Small"] { tab.click(button) }
  expect tab.is_visible("Send it back") == is_played_again
  if is_played_again { tab.click("Send it back") }
  await_delivery(tab)
  tab.reload()
  (bricks, parcels) = (tab.count(css(".item")), tab.count(css(".slip")))
  expect label_of(tab, "special") == "{bricks} bricks in {parcels} parcels"
}

test "keeping an order cancels the one that was being packed in its place" {
  tab = open_tab("/")
  order(tab, "Small")
  take_hint(tab)
  for button in ["Catalog", "Large", "Send it back", "Medium", "Keep it"] { tab.click(button) }

  wait(60s)
  expect tab.is_visible("Send for a newly packed wall.")
  tab.click("Close")
  expect not tab.is_disabled("Start over")
}

test "an order that another tab begins during the packing isn't replaced unasked" {
  tab = open_tab("/")
  order(tab, "Small")
  other = open_tab("/")
  for button in ["Catalog", "Medium"] { tab.click(button) }
  take_hint(other)
  wait(60s)
  expect not other.is_disabled("Start over")

  agrees = each(true, false)
  tab.click(if agrees { "Send it back" } else { "Keep it" })
  expect other.is_disabled("Start over") == agrees
  expect tab.is_visible("Send for a newly packed wall.") == not agrees
}

test "leaving the catalog cancels an order that's being packed" {
  tab = open_tab("/")
  tab.click("Catalog")
  tab.click("Large")
  expect tab.is_visible("Packing your parcels…")
  tab.click("Open The Tollhouse")
  wait(60s)
  expect tab.texts(css(".caption h2")) == ["The Tollhouse"]
}

type Step =
  | send_and_agree
  | send_and_decline
  | mark_in_other_tab
  | wait_and_agree
  | wait_and_decline

test "work on an order goes only if the latest answer gave it up, and came after it" {
  set_time_limit(120s)
  shed = json.encode(Order { model: "shed", slips: houses[0].puzzle.slips })
  tab = open_page(earlier: `{"last_opened":"special","order":` + shed + "}")
  other = open_tab("/")
  var must_be_kept = false
  before: List<Step> = each([], [:mark_in_other_tab])
  meanwhile = List.filled_by(2, _ => Step.all[each(0..Step.all.size)])
  for step in before + [Step.send_and_agree] + meanwhile + [Step.wait_and_decline] {
    match step {
      :send_and_agree | :send_and_decline => {
        if tab.count(css(".catalog")) == 0 { tab.click("Catalog") }
        tab.click("Small")
      }
      :mark_in_other_tab => {
        take_hint(other)
        must_be_kept = true
      }
      :wait_and_agree | :wait_and_decline => wait(10s)
    }

    if must_be_kept { expect not other.is_disabled("Start over") }
    if tab.is_visible("Keep it") {
      must_be_kept = step is :send_and_decline | :wait_and_decline
      tab.click(if must_be_kept { "Keep it" } else { "Send it back" })
      if step == :wait_and_agree { expect other.is_disabled("Start over") }
    }
  }
}
