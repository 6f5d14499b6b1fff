// Delivers the house that a link carries.
import router
import widgets/toasts
import ./drafting
import ./job
import ./mail/formats { read_link }
import ./saving/saves { most_gifts }

pub var deliveries = 0

task open_link {
  restart on router.fragment()

  carried = router.fragment()
  if carried.is_empty() { return }

  // The link leaves the address, so that neither a reload nor Back delivers it again.
  router.replace("/")
  refuse.stop()
  deliver(carried)
}

fn deliver(carried: Str) {
  gift = read_link(carried) else return refuse(
    "That link is cut short or garbled, so nothing was delivered. Ask for it again."
  )
  house = gift.house() else return refuse(
    "That link's house couldn't have been mailed from the drawing board, so it's refused."
  )
  job.take_in(gift, house) catch _ {
    return refuse(
      "There's only room for {most_gifts} houses from friends. Throw one out in the catalog, and open the link again."
    )
  }

  drafting.close()
  @deliveries += 1
}

// The notice stays until it's dismissed, or another link is opened.
action refuse(reason: Text) {
  restart if running

  _ = await toasts.show_with_button(reason, "OK", kind: :error, duration: 0s)
}
