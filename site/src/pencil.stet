// What the designer is holding, and the gesture that they're in the middle of. A gesture only
// changes the draft when it ends.
import ./design/gestures { Gesture, Pen }
import ./drafting
import ./wall/shapes { Square }

pub var pen = Pen.lay
pub var color: Int? = none
pub var gesture: Gesture? = none

// The draft as it would be if the gesture ended now.
pub live preview = @gesture.map(it => it.draft_after(drafting.current)) else drafting.current

// Undo, a new size or another tab may change what a gesture was aimed at.
task drop_stale_gesture {
  restart on drafting.current, drafting.is_open

  @gesture = none
}

pub fn choose_pen(chosen: Pen) { (@pen, @gesture) = (chosen, none) }

// Picks up a color, or puts it down if it's already in hand.
pub fn toggle_color(parcel: Int) {
  @color = if @color == parcel { none } else { parcel }
}

pub fn begin_gesture(first: Square, using: Pen) {
  @gesture = Gesture { pen: using, parcel: @color, first }
}

pub fn extend_gesture(square: Square) {
  if edit @gesture is some(current) and current.last() != square { current.rest.push(square) }
}

pub fn cancel_gesture() { @gesture = none }

// Gives up the gesture if there is one, and otherwise the color.
pub fn let_go() {
  if @gesture.take() is none { @color = none }
}

pub fn end_gesture() {
  if @gesture.take() is some(ended) { drafting.revise(ended.draft_after(drafting.current)) }
}
