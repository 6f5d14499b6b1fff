// The mail-order catalog, in which each house is pictured as it stands so far.
import icons { Icon }
import widgets/dialog
import ../drafting
import ../job
import ../lost_work
import ../mailbox
import ../saving/losses { catalog_notice_of }
import ../scene/scene { Scene }
import ../works/catalog { House }
import ../works/orders { order_id }
import ./offer { Offer }
import ./order_form { OrderForm }

const invitation = "Draw a wall, and mail it to a friend."

pub view CatalogPages(on.close) {
  fn choose(id: Str) {
    job.open(id)
    drafting.close()
    on.close()
  }

  <dialog.Dialog class="catalog" aria-label="Catalog of houses" on.close={on.close()}>
    <header>
      <hgroup>
        <h2>"Houses by Post"</h2>
        <p>"Every brick accounted for. Some assembly required."</p>
      </hgroup>
      <button class="icon ghost" aria-label="Close" on.click={on.close()}>
        <Icon name={icons.x}/>
      </button>
    </header>
    <OrderForm on.arrive={choose(order_id)}/>
    <Offer title="Your own design" status={drafting.loss.map(catalog_notice_of) else invitation}>
      <button
        on.click={
          drafting.open()
          on.close()
        }
      >
        "Drawing board"
      </button>
    </Offer>
    if not job.from_friends.is_empty() or not lost_work.gift_ids.is_empty() {
      <FromFriends on.choose={choose(value)}/>
      <h3>"From the Brickworks"</h3>
    }
    <div class="listings">
      for house in job.on_offer { <Listing house={house} on.choose={choose(house.id)}/> }
    </div>
  </dialog.Dialog>
}

view FromFriends(on.choose: Text) {
  <section class="friends" aria-labelledby="from-friends">
    <h3 id="from-friends">"From friends"</h3>
    <div class="listings">
      for house in job.from_friends {
        <div class="gift">
          <Listing house={house} is_gift={true} on.choose={on.choose(house.id)}/>
          <ThrowOut id={house.id} name={house.name}/>
        </div>
      }
      for id in lost_work.gift_ids {
        <div class="gift">
          <p class="empty">{catalog_notice_of(:one_gift)}</p>
          <ThrowOut id={id} name="the damaged house"/>
        </div>
      }
    </div>
  </section>
}

action ask_to_throw_out(id: Text, name: Text) {
  skip if running

  agrees = await dialog.confirm(
    "Throw out {name}?",
    detail: "Its wall and its label will go with it.",
    accept: "Throw it out",
    decline: "Keep it",
    is_destructive: true,
  )
  if agrees { mailbox.throw_out(id) }
}

view ThrowOut(id: Str, name: Str) {
  <button class="small ghost" aria-label="Throw out {name}" on.click={ask_to_throw_out(id, name)}>
    <Icon name={icons.trash}/>"Throw out"
  </button>
}

view Listing(house: House, is_gift: Bool = false, on.choose) {
  slips = house.puzzle.slips
  (is_built, is_finished) = (job.is_built(house), job.stands_finished(house))

  <button
    class="listing plain"
    aria-label="Open {house.name}"
    aria-describedby="sender-{house.id} about-{house.id}"
    aria-current={house.id == job.house.id}
    on.click={on.choose()}
  >
    <span class="picture">
      <Scene house={house} sheet={job.sheet_of(house)} is_finished={is_finished}></Scene>
    </span>
    <b dir="auto">{house.name}</b>
    if is_gift {
      <span id="sender-{house.id}" class="sender">"from "<bdi>{house.owner}</bdi></span>
    }
    <small id="about-{house.id}" class.built={is_built}>
      if is_built {
        "Built"
      } else {
        bricks = slips.sum(slip => slip.lengths().size)
        "{bricks.with_noun("brick", "bricks")} in {slips.size.with_noun("parcel", "parcels")}"
      }
    </small>
  </button>
}
