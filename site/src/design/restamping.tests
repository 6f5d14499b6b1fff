import ../hints/search { all_walls }
import ./drafts {
  hopeless_kiosk, kiosk, kiosk_beyond_hints, kiosk_facade, kiosk_with_two_answers, random_draft,
}

fn restamped(draft: Draft, seed: Int) -> Draft? {
  var search = Restamping.of(draft, seed) else panic("hints can't finish it")
  loop {
    match search.work() {
      :found(found) => return found
      :nothing_left => return none
      :still_looking => {}
    }
  }
}

fn every_stamping(draft: Draft) -> List<Draft> {
  var drafts: List<Draft> = [draft]
  for parcel in draft.parcels() {
    squares = draft.spans_of(parcel).flat_map(span => span.squares())
    drafts = drafts.flat_map(it => squares.map(square => it.with_stamp(square)))
  }

  drafts
}

test "there's no search for a draft that's ready, or has a plain fault" {
  expect Restamping.of(each(kiosk, kiosk.resized(8, 3)), 1) is none
}

test "the Kiosk's stamps are moved to where hints can finish it" {
  draft = each(kiosk_with_two_answers, kiosk_beyond_hints)
  found = restamped(draft, each(0..10)) else panic("the Kiosk can be stamped")
  expect judge(found) == :ready and found.pieces == draft.pieces and found.facade == draft.facade
}

test "the search ends once each stamping has been found to have several answers" {
  stampings = every_stamping(hopeless_kiosk)
  expect stampings.size == 200 and stampings.all(it => all_walls(it.puzzle()).size > 1)
  var search = Restamping.of(hopeless_kiosk, 1) else panic("hints can't finish it")
  for _ in 1..200 { expect search.work() == :still_looking }

  expect search.work() == :nothing_left
}

test "given time, the search finds stamps just when there are some" {
  var rng = random.new(each(0..60))
  draft = random_draft(kiosk_facade, 5, edit rng)
  if judge(draft) == :ready { return }
  expect (restamped(draft, 1) is not none) == every_stamping(draft).any(it => judge(it) == :ready)
}
