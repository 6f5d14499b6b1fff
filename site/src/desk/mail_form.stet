// Addresses a house, and gives the link that carries it.
import browser
import widgets/dialog
import widgets/toasts
import ../mail/formats { write_link }
import ../mail/gifts { Gift, Words, is_message, is_name, longest_message, longest_name }

// `wrapped` is the house with these words, or none if they won't do. A link is only shown for as
// long as it matches that.
pub view MailForm(edit words: Words, wrapped: Gift?, on.close) {
  var is_submitted = false
  var mailed: Gift? = none
  var link = ""

  fn make_link() {
    (@is_submitted, @mailed) = (true, wrapped)
    gift = wrapped else return
    @link = "{window.origin}/#{write_link(gift)}"
  }

  action copy_link() {
    skip if running

    if await Clipboard.write(@link) {
      toasts.show("The link is copied.", kind: :success)
    } else {
      toasts.show(
        "This browser wouldn't copy it. Select the link, and copy it yourself.",
        kind: :error,
      )
    }
  }

  name_rule = "It needs 1 to {longest_name} characters."

  <dialog.Dialog class="mail" aria-label="Mail your house" on.close={on.close()}>
    <h2>"Mail your house"</h2>
    <form on.submit={make_link()} on.input={@mailed = none}>
      <label>
        "The house's name"
        <input dir="auto" autocomplete="off" value={edit @words.name}/>
      </label>
      <Remark
        text={@words.name}
        limit={longest_name}
        is_wrong={@is_submitted and not is_name(@words.name)}
        rule={name_rule}
      />
      <label>"Your name" <input dir="auto" value={edit @words.sender}/></label>
      <Remark
        text={@words.sender}
        limit={longest_name}
        is_wrong={@is_submitted and not is_name(@words.sender)}
        rule={name_rule}
      />
      <label>
        "Postcard message"
        <textarea
          dir="auto"
          placeholder="They'll read this once the wall is built."
          value={edit @words.message}
        ></textarea>
      </label>
      <Remark
        text={@words.message}
        limit={longest_message}
        is_wrong={@is_submitted and not is_message(@words.message)}
        rule="It can have up to {longest_message} characters."
      />
      if @mailed is not none and @mailed == wrapped {
        <label>"Link" <textarea class="address" readonly value={@link}></textarea></label>
        <footer>
          <button type="button" on.click={on.close()}>"Done"</button>
          <button type="button" class="primary" autofocus on.click={copy_link()}>
            "Copy the link"
          </button>
        </footer>
      } else {
        <footer>
          <button type="button" on.click={on.close()}>"Not yet"</button>
          <button class="primary">"Get the link"</button>
        </footer>
      }
    </form>
  </dialog.Dialog>
}

// A field's `maxlength` would count 🧱 as two, and cut a paste short without a word.
view Remark(text: Str, limit: Int, is_wrong: Bool, rule: Str) {
  <p class="remark">
    if is_wrong { <span class="danger" role="alert">{rule}</span> }
    <span class="length" class.danger={text.char_count() > limit}>
      "{text.char_count()} of {limit}"
    </span>
  </p>
}
