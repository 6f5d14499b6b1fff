import widgets/dialog
import ../job
import ../lost_work
import ../saving/losses { catalog_notice_of }
import ../works/catalog { houses }
import ../works/orders { Order, OrderSize, models_per_size }
import ../works/workshop { Workshop }
import ./offer { Offer }

pub view OrderForm(on.arrive) {
  var wanted: OrderSize? = none

  action send_for(size: OrderSize) {
    skip if running

    // An order that's already being packed mustn't arrive if the answer is no.
    @wanted = none
    if await may_replace_order() { @wanted = size }
  }

  // This is a task so that it stops if the catalog is closed.
  task fill_order {
    restart on @wanted

    size = @wanted else return
    given_up = copy job.order_underway
    order = await pack_order(size)

    // Another tab may have worked on the old order meanwhile.
    if job.order_underway != given_up and not await may_replace_order() {
      @wanted = none
      return
    }

    job.receive(order)
    await on.arrive()
  }

  live status = if @wanted is not none {
    "Packing your parcels…"
  } else {
    lost_work.of_order.map(catalog_notice_of) else "Send for a newly packed wall."
  }

  <Offer title="Special order" status={@status}>
    for size in OrderSize.all {
      <button aria-busy={@wanted == size} on.click={send_for(size)}>{size.label}</button>
    }
  </Offer>
}

fn may_replace_order() -> Bool {
  if job.order_underway is none { return true }
  await dialog.confirm(
    "Send back your unfinished order?",
    detail: "The new one will take its place.",
    accept: "Send it back",
    decline: "Keep it",
  )
}

fn pack_order(size: OrderSize) -> Order {
  model = houses[size.first_model + Random.below(models_per_size)]
  var workshop = Workshop(model.puzzle.plan, size.parcel_size, Random.below(1_000_000_000))
  loop {
    await sleep(1ms)
    if workshop.work() is some(puzzle) { return Order { model: model.id, slips: puzzle.slips } }
  }
}
