// A browser has no lock on its storage. So a tab may act before it has heard of another's writes,
// and whichever write to a key lands last is the one that stays.
import test_tabs { BrowserTab }
import ../mail/presents { link_to, numbered_kiosk }
import ../testing/damage { notices }
import ../testing/designer { go_to_board }
import ../testing/mason { clear_wall, finish_wall, take_hint }
import ../testing/old_saves { first_save }
import ../testing/shopper { catalog_shown, choose, order, throw_house_out }
import ../testing/visitor { all_stored, draft_key, open_page }

with test_tabs

// No two of these are work on the same house.
type Job = start_over | mark | finish | reorder | take_in | take_in_another | throw_out | design

fn carry_out(tab: BrowserTab, job: Job) {
  match job {
    :start_over => {
      choose(tab, "The Potting Shed")
      clear_wall(tab)
    }
    :mark => {
      choose(tab, "The Tollhouse")
      take_hint(tab)
    }
    :finish => {
      choose(tab, "Kiosk 1")
      finish_wall(tab)
    }
    :reorder => {
      choose(tab, "Special Order")
      clear_wall(tab)
      order(tab, "Small")
    }
    :take_in => tab.visit(link_to(numbered_kiosk(3)))
    :take_in_another => tab.visit(link_to(numbered_kiosk(4)))
    :throw_out => throw_house_out(tab, "Kiosk 2")
    :design => {
      go_to_board(tab)
      tab.type("Width", "8")
    }
  }
}

// Makes the changes to `target` that turned `before` into `after`.
fn repeat_changes(before: Map<Text, Text>, after: Map<Text, Text>, edit target: Map<Text, Text>) {
  target.retain((key, _) => after.has(key) or not before.has(key))
  for key, text in after {
    if before.get(key) != text { target[key] = text }
  }
}

test "tabs that work on different houses keep all of it, whoever's writes land last" {
  set_time_limit(240s)
  start = open_page(earlier: if each(false, true) { first_save } else { first_save + "torn" })
  for number in [1, 2] { start.visit(link_to(numbered_kiosk(number))) }
  (stored, shown) = (all_stored(start), catalog_shown(start))

  // Each job is done in a copy of that browser, so that it hears of no other.
  var outcomes = List<Map<Text, Text>>(), expected = copy shown
  for job in Job.all {
    tab = open_page(stored: stored, browser: job.name)
    carry_out(tab, job)
    outcomes.push(all_stored(tab))
    now_shown = catalog_shown(tab)
    expect (now_shown != shown) == (job != :design)
    repeat_changes(shown, now_shown, edit expected)
    tab.close()
  }

  for last in Job.all {
    var landed = copy stored
    for outcome in outcomes + [outcomes[Int(last)]] { repeat_changes(stored, outcome, edit landed) }
    tab = open_page(stored: landed, browser: "after {last.name}")
    expect catalog_shown(tab) == expected and notices(tab) == [] and landed.has(draft_key)
    tab.close()
  }
}
