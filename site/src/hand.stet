// What the player is holding, and the stroke that they're in the middle of. A stroke only changes
// the wall when it ends, so one that's interrupted leaves nothing behind.
import ./job
import ./play/strokes { Spot, Stroke, Tool }
import ./wall/sheet { Sheet }

pub var tool = Tool.lay
pub var slip: Int? = none
pub var stroke: Stroke? = none
var untapped: Sheet? = none

// The wall as it would be if the stroke ended now.
pub live preview = @stroke.map(it => it.sheet_after(job.puzzle, job.sheet)) else job.sheet

// A slip or a stroke belongs to one puzzle. Another tab can change the puzzle too, by replacing the
// special order.
task start_afresh {
  restart on job.puzzle

  (@tool, @slip, @stroke, @untapped) = (:lay, none, none, none)
}

pub fn choose_tool(chosen: Tool) { @tool = chosen }

// Picks up a slip, or puts it down if it's already in hand.
pub fn toggle_slip(parcel: Int) {
  @slip = if @slip == parcel { none } else { parcel }
  if @slip is not none and @tool is :joint | :erase { @tool = :paint }
}

pub fn begin_stroke(first: Spot, using: Tool, can_be_tap: Bool = true) {
  if job.is_finished { return }
  if job.puzzle.plan.is_wall(first.square.row, first.square.column) {
    @stroke = Stroke { tool: using, slip: @slip, first, untapped: @untapped, can_be_tap }
  }
}

pub fn extend_stroke(spot: Spot) {
  if edit @stroke is some(current) and current.last() != spot { current.rest.push(spot) }
}

pub fn cancel_stroke() { @stroke = none }

// Gives up the stroke if there is one, and otherwise the slip.
pub fn let_go() {
  if @stroke.take() is none { @slip = none }
}

pub fn end_stroke() {
  ended = @stroke.take() else return
  delivered_before = copy job.delivered
  @slip = ended.slip_after(job.puzzle, job.sheet)
  @untapped = ended.untapped_after(job.puzzle, job.sheet)
  job.mark_up(ended.sheet_after(job.puzzle, job.sheet))

  // A slip is put down once its last brick is laid.
  if @slip is some(parcel) and job.delivered.has(parcel) and not delivered_before.has(parcel) {
    @slip = none
  }
}
