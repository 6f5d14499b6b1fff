import random
import test_tabs { css, open_tab }
import ../testing/mason { caption, clear_wall, finish_wall, take_hint }
import ../testing/old_saves { first_save }
import ../testing/shopper { choose, label_of }
import ../testing/visitor { open_page }

with test_tabs

test "a house that's played again is still built, and Next passes over it" {
  set_time_limit(120s)
  tab = open_tab("/")
  finish_wall(tab)
  clear_wall(tab)
  tab.reload()
  expect caption(tab) == "The Potting Shed: 0 of 8 bricks laid"
  take_hint(tab)
  expect caption(tab) == "The Potting Shed: 1 of 8 bricks laid"
  expect label_of(tab, "shed") == "Built"
  choose(tab, "Lord Ansty's Folly")
  finish_wall(tab)
  expect tab.texts(css(".postcard button")) == ["Pass it on", "Next: The Tollhouse"]
}

test "a built house is pictured as it now stands" {
  tab = open_page(earlier: first_save)
  (bricks, lights) = (css("[aria-current=true] .brick"), css(".listing .finished"))
  tab.click("Catalog")
  expect tab.count(bricks) == 8 and tab.count(lights) == 1
  tab.click("Close")
  clear_wall(tab)
  take_hint(tab)
  tab.click("Catalog")
  expect tab.count(bricks) == 1 and tab.count(lights) == 0
  expect tab.texts(css(".built")) == ["Built"]
}

type Step = hint | undo | redo | start_over | reload | work_elsewhere

test "whatever two tabs do to a finished house, it stays built, and no other becomes so" {
  set_time_limit(120s)
  first = if each(false, true) { open_page(earlier: first_save) } else { open_tab("/") }
  finish_wall(first)
  second = open_tab("/")
  var rng = random.new(each(0..5))
  for _ in 0..6 {
    tab = if rng.chance(0.7) { first } else { second }
    match Step.all[rng.below(Step.all.size)] {
      :hint => if not tab.is_disabled("Hint") { take_hint(tab) }
      :undo => if not tab.is_disabled("Undo") { tab.click("Undo") }
      :redo => if not tab.is_disabled("Redo") { tab.click("Redo") }
      :start_over => if not tab.is_disabled("Start over") { clear_wall(tab) }
      :reload => tab.reload()
      :work_elsewhere => {
        choose(tab, "Thimble Cottage")
        take_hint(tab)
        choose(tab, "The Potting Shed")
      }
    }
  }

  second.click("Catalog")
  expect second.texts(css(".listing:has(.built) b")) == ["The Potting Shed"]
}
