// The houses that come and go by mail: opening a link, passing a house on, and throwing one out.
import router
import widgets/toasts
import ./drafting
import ./job
import ./mail/formats { read_link }
import ./mail/gifts { Gift, Words }
import ./mail/passing { pass_on }
import ./saving/saves { most_gifts }
import ./works/catalog { House, houses }

pub var deliveries = 0

task open_link {
  restart on router.fragment()

  carried = router.fragment()
  if carried.is_empty() { return }

  // The link leaves the address, so that neither a reload nor Back delivers it again.
  router.replace("/")
  refuse.stop()
  deliver(carried)
}

fn deliver(carried: Str) {
  gift = read_link(carried) else return refuse(
    "That link is cut short or garbled, so nothing was delivered. Ask for it again."
  )
  house = gift.house() else return refuse(
    "That link's house couldn't have been mailed from the drawing board, so it's refused."
  )
  take_in(gift, house) catch _ {
    return refuse(
      "There's only room for {most_gifts} houses from friends. Throw one out in the catalog, and open the link again."
    )
  }

  drafting.close()
  @deliveries += 1
}

// Opens a friend's house, which is added to the catalog if it's new. This fails if there's no room.
fn take_in(gift: Gift, arrived: House) {
  // If this house was lost while it was open, the change itself brings it back into view.
  shown_id = copy job.house.id
  job.store.change(arrived.id, saved => saved.take_in(gift, arrived))
  job.open_in_place_of(shown_id, arrived.id)
}

// The notice stays until it's dismissed, or another link is opened.
action refuse(reason: Text) {
  restart if running

  _ = await toasts.show_with_button(reason, "OK", kind: :error, duration: 0s)
}

// The open house, as a gift with these words.
pub fn passed_on(words: Words) -> Gift? { pass_on(job.store.saved, job.house, words) }

pub fn throw_out(id: Str) {
  if id == job.open_id { job.open(houses[0].id) }
  job.store.change(id, saved => saved.throw_out(id))
}
