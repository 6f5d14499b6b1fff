// The hint that's on show. It begins as a question, so that the player can still find the answer.
import ./hints/deductions { reason_out }
import ./hints/hint { Hint, find_hint, settled_marks }
import ./hints/reasons { Dismissal }
import ./job
import ./wall/sheet { Sheet }

// `goal` is the player's sheet as it will be once the hint has been followed.
data Request { hint: Hint, goal: Sheet }

var request: Request? = none
pub var is_explained = false

// Which of the hint's dismissed bricks the player is looking at.
pub var examined: Dismissal? = none

live reasoned = reason_out(job.puzzle)
pub live settled = settled_marks(job.puzzle, job.sheet, @reasoned)

pub live shown: Hint? = if @request is some(asked) and asked.still_applies() {
  asked.hint
} else {
  none
}

// A hint stays while the player makes its marks by hand, and goes at any other change.
fn Request.still_applies(self) -> Bool {
  @hint.survey.puzzle == job.puzzle
    and job.sheet != @goal
    and job.sheet.with_marks(@hint.deduction.marks) == @goal
}

// Asking again explains the same hint.
pub fn ask() {
  if @shown is not none {
    @is_explained = true
    return
  }

  found = find_hint(job.puzzle, @settled, job.sheet) else return
  @request = Request { hint: found, goal: job.sheet.with_marks(found.deduction.marks) }
  (@is_explained, @examined) = (false, none)
}

pub fn examine(take dismissal: Dismissal?) { @examined = dismissal }

pub fn follow() {
  if @shown is some(current) { job.mark_up(job.sheet.with_marks(current.deduction.marks)) }
  dismiss()
}

pub fn dismiss() { @request = none }
