import ../hand
import ../job
import ../play/tally { Item }
import ../scene/stamp { Stamp }
import ../wall/puzzle { letter }

pub view Slips() {
  <Pile>
    for parcel, items in job.tallies key parcel {
      <PackingSlip
        parcel={parcel}
        items={items}
        is_delivered={job.delivered.has(parcel)}
        aria-pressed={hand.slip == parcel}
        on.click={hand.toggle_slip(parcel)}
      />
    }
  </Pile>
}

pub view Pile(children: view()) {
  <div class="slips" role="group" aria-label="Packing slips">children()</div>
}

pub view PackingSlip(
  parcel: Int,
  items: [Item],
  is_stamped: Bool = true,
  is_delivered: Bool = false,
  ...button,
) {
  name = letter(parcel)

  <button
    class="slip plain"
    class.delivered={is_delivered}
    data-parcel={name}
    aria-label="Parcel {name}"
    aria-describedby="contents-{parcel}"
    ...
  >
    <span class="address">"Parcel " <b>{name}</b></span>
    if is_stamped {
      <svg viewBox="-18 -16 36 32"><Stamp parcel={parcel} length={items[0].length}/></svg>
    }
    <span class="items">
      for i, item in items key i {
        <span
          class="item"
          class.stamped={is_stamped and i == 0}
          class.laid={item.is_laid}
          style.width="{3 + item.length * 6}%"
        >
          "{item.length}"
        </span>
      }
    </span>
    if is_delivered { <span class="postmark">"All laid"</span> }
    <span id="contents-{parcel}" class="sr-only">{spoken(items, is_stamped)}</span>
  </button>
}

fn spoken(items: [Item], is_stamped: Bool) -> Text {
  (if is_stamped { "Stamped " } else { "Unstamped " })
    + items.map(it => if it.is_laid { "{it.length} laid" } else { "{it.length}" }).join(", ")
}
