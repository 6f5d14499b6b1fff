// The notices of lost work, which stay in sight however the page is scrolled.
import ../lost_work
import ../saving/losses { Loss, notice_of }

// `others` are told below any loss of the save as a whole.
pub view Notices(others: [Loss]) {
  if lost_work.of_save is none and others.is_empty() { return }

  <div class="notices">
    if lost_work.of_save is some(loss) {
      <div class="alert warning">
        <p role="alert">{notice_of(loss)}</p>
        <button class="small" on.click={lost_work.dismiss()}>"Dismiss"</button>
      </div>
    }
    for loss in others {
      <p class="alert warning" role="alert">{notice_of(loss)}</p>
    }
  </div>
}
