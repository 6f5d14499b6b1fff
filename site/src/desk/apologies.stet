// The notices of lost work, which stay in sight however the page is scrolled.
import ../job

// `others` are drawn below any notice about the save as a whole.
pub view Apologies(others: [Text]) {
  if job.apology_for_save is none and others.is_empty() { return }

  <div class="apologies">
    if job.apology_for_save is some(apology) {
      <div class="alert warning">
        <p role="alert">{apology}</p>
        <button class="small" on.click={job.dismiss_apology()}>"Dismiss"</button>
      </div>
    }
    for apology in others { <p class="alert warning" role="alert">{apology}</p> }
  </div>
}
