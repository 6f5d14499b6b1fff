import test_tabs { css, open_tab, role }
import ../design/drafts { kiosk, kiosk_beyond_hints, kiosk_with_two_answers }
import ../mail/presents { gift_of, link_to, zoes_kiosk, zoes_words }
import ../testing/designer { address, go_to_board, link_shown, open_draft, saved_draft }
import ../testing/visitor { draft_key }

with test_tabs

test "mailing gives a link to see and copy, and keeps the draft" {
  tab = open_draft(kiosk)
  tab.click("Mail it")
  address(tab, zoes_words)
  expect link_shown(tab) == link_to(zoes_kiosk)
  tab.click("Copy the link")
  expect tab.copied() == tab.value("Link") and tab.is_visible("The link is copied.")
  tab.click("Done")
  expect saved_draft(tab) == kiosk and tab.stored_keys(:local) == [draft_key]
}

test "a draft that isn't ready can't be mailed" {
  tab = open_draft(each(kiosk_with_two_answers, kiosk_beyond_hints, kiosk.resized(8, 3)))
  expect not tab.is_visible("Mail it")
}

test "there's no link until the words are of the right lengths" {
  tab = open_draft(kiosk)
  tab.click("Mail it")
  address(tab, Words { name: "", sender: "a".repeat(41), message: "b".repeat(201) })
  expect not tab.is_visible("Copy the link")
  expect tab.texts(css(".remark [role=alert]")) == [
    "It needs 1 to 40 characters.",
    "It needs 1 to 40 characters.",
    "It can have up to 200 characters.",
  ]
  longest = Words { name: "🧱".repeat(40), sender: " a ", message: "🧱".repeat(200) }
  address(tab, longest)
  expect tab.texts(css(".remark")) == ["40 of 40", "3 of 40", "200 of 200"]
  expect link_shown(tab) == link_to(gift_of(kiosk, longest))
}

test "a link is taken down when the words change, or another tab changes the draft" {
  (tab, other) = (open_draft(kiosk), open_tab("/"))
  go_to_board(other)
  tab.click("Mail it")
  address(tab, zoes_words)
  match each(0..3) {
    0 => tab.type("Your name", "Ann")
    1 => other.type("Roof", "Spire")
    else => other.type("Width", "8")
  }

  expect not tab.is_visible("Copy the link") and tab.count(css(".address[readonly]")) == 0
}

test "typing the same words again doesn't bring the link back, and take the focus" {
  tab = open_draft(kiosk)
  tab.click("Mail it")
  address(tab, zoes_words)
  tab.type("Your name", "美咲さん")
  expect tab.value("Your name") == "美咲さん" and tab.is_focused("Your name")
}

test "the form and its link fit a phone" {
  tab = open_draft(kiosk)
  tab.resize(320, 640)
  tab.click("Mail it")
  address(tab, zoes_words)
  expect not tab.overflows_horizontally(role(:dialog))
}
