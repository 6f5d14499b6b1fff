import ../job
import ../mail/gifts { Words }
import ../mailbox
import ./mail_form { MailForm }

pub view Postcard() {
  <article class="note postcard">
    <svg viewBox="0 0 120 64" aria-hidden="true">
      <circle cx="88" cy="32" r="29"/>
      <circle cx="88" cy="32" r="25"/>
      for y in [22, 32, 42] { <path d="M2 {y}q7 -6 14 0t14 0t14 0t14 0"/> }
      <text x="88" y="36">"BUILT"</text>
    </svg>
    <h3>"Dear Mason,"</h3>
    <p class="message" dir="auto">{job.house.thanks}</p>
    <p class="signature">"— "<bdi>{job.house.owner}</bdi></p>
    <footer>
      // The form closes if another finished house takes this one's place, or a link is delivered.
      <PassItOn key={(job.house.id, mailbox.deliveries)}/>
      if job.next_house() is some(next) {
        <button class="primary" on.click={job.open(next.id)}>"Next: {next.name}"</button>
      }
    </footer>
  </article>
}

view PassItOn() {
  var shows_form = false
  var words = Words {}

  <button on.click={(@shows_form, @words) = (true, Words { name: job.house.name })}>
    "Pass it on"
  </button>
  if @shows_form {
    <MailForm
      words={edit @words}
      wrapped={mailbox.passed_on(@words)}
      on.close={@shows_form = false}
    />
  }
}
