// Where the draft stands, and the slips that it would be mailed with.
import ../design/draft { Draft }
import ../drafting { Search }
import ../mail/gifts { Words, wrap }
import ../pencil
import ../play/tally { Item }
import ./mail_form { MailForm }
import ./slips { PackingSlip, Pile }

// The words outlast the form, so that a draft can be touched up and mailed again.
var words = Words {}

pub view Standing() {
  <article class="note standing" tabindex="-1" class.ready={drafting.standing == :ready}>
    <div role="status">
      match drafting.standing {
        :faulty(faults) => {
          <h3>"Not ready yet"</h3>
          <ul>
            for line in faults.in_words() { <li>{line}</li> }
          </ul>
        }
        :unclear(spans) => {
          <h3>"Hints can't finish it"</h3>
          <p>"They can't lay the {spans.size.with_noun("marked brick", "marked bricks")}."</p>
          <p class="search">{progress(drafting.search)}</p>
        }
        :ready => {
          <h3>"Ready to mail"</h3>
          <p>"It has one answer, and hints can reach it."</p>
        }
      }
    </div>
    if drafting.standing == :ready { <Mailing/> }
    if drafting.standing is :unclear(_) {
      <footer>
        <button
          class="primary"
          aria-busy={drafting.search == :running}
          on.click={drafting.move_stamps()}
        >
          "Move the stamps"
        </button>
      </footer>
    }
  </article>
}

// The form goes with this, if another tab spoils the draft.
view Mailing() {
  var shows_form = false

  <footer><button class="primary" on.click={@shows_form = true}>"Mail it"</button></footer>
  if @shows_form {
    <MailForm
      words={edit @words}
      wrapped={wrap(drafting.current, @words)}
      on.close={@shows_form = false}
    />
  }
}

table progress(search: Search) -> Str {
  :idle     => "Other stamps may be all that it needs."
  :running  => "Looking for better stamps…"
  :given_up => "The search gave up, and changed nothing. Try other bricks or colors."
}

pub view DraftSlips() {
  <Pile>
    for parcel in drafting.current.parcels() {
      <PackingSlip
        parcel={parcel}
        items={items_of(drafting.current, parcel)}
        is_stamped={drafting.current.stamps.has(parcel)}
        aria-pressed={pencil.color == parcel}
        on.click={pencil.toggle_color(parcel)}
      />
    }
  </Pile>
}

fn items_of(draft: Draft, parcel: Int) -> List<Item> {
  lengths = draft.slip(parcel).map(slip => slip.lengths()) else draft.spares(parcel)
  lengths.map(length => Item { length, is_laid: false })
}
