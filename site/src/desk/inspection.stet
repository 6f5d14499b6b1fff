// Unlike a hint, an inspection gives no reasons. It only says whether the wall is right so far.
import widgets/dialog
import widgets/toasts
import ../advice
import ../job

pub action inspect() {
  skip if running

  if advice.settled == job.sheet {
    return toasts.show("Every mark so far is right.", kind: :success, duration: 3s)
  }

  asked_about = copy job.house
  wants_help = await dialog.confirm(
    "Something on this wall isn't right.",
    detail: "You can have the wrong marks rubbed out, or look for them yourself.",
    accept: "Rub them out",
    decline: "I'll find them",
  )

  // Another tab may have thrown the house out meanwhile.
  if wants_help and job.house == asked_about { job.mark_up(advice.settled) }
}
