// The picture of the house, and the pointer's work on it.
import ../advice
import ../commands
import ../hand
import ../job
import ../play/strokes { Spot }
import ../scene/layout { frame_of, frame_of_wall, spot_at }
import ../scene/masonry { Joint }
import ../scene/scene { Scene }
import ../wall/puzzle { letter }
import ../wall/shapes { Square }
import ./hint_chalk { HintChalk }

const main_button = 0
const right_button = 2

pub view Board() {
  <div
    class="board"
    role="application"
    aria-label="The wall"
    tabindex="0"
    on.keydown={commands.press_on_wall(event)}
    on.pointerdown={commands.hide_cursor()}
  >
    <Scene house={job.house} sheet={hand.preview} is_finished={job.is_finished}>
      if hand.stroke is none { <Faults/> }
      if advice.shown is some(hint) { <HintChalk hint={hint}/> }
      if commands.cursor is some(square) {
        <Aim spot={commands.spot_on(square)}/>
        <path class="cursor" d={frame_of(square.span()).path()}/>
      }
      <Pad/>
    </Scene>
    <p class="sr-only" aria-live="polite">
      {commands.cursor.map(square => spoken(square)) else ""}
    </p>
  </div>
}

// Describes a square for a screen reader.
fn spoken(square: Square) -> Text {
  what: Text = if job.puzzle.stamp_on(square.span()) is some(parcel) {
    "stamp {letter(parcel)}{job.puzzle.slips[parcel].stamped}"
  } else if job.sheet.paint(square) is some(parcel) {
    "parcel {letter(parcel)}"
  } else {
    job.puzzle.plan.tile(square.row, square.column).name
  }

  beside = match job.sheet.line(square.span().right()) {
    :open => ""
    :joint => ", joint to the right"
    :tie => ", no joint to the right"
  }

  "Row {square.row + 1}, column {square.column + 1}: {what}{beside}"
}

view Faults() {
  for i, fault in job.faults key i {
    <g class="fault">
      for j, span in fault.spans key j { <path d={frame_of(span).path()}/> }
      for j, seam in fault.joints key j { <Joint seam={seam}/> }
    </g>
  }
}

// An unseen sheet over the wall, which hears the pointer.
view Pad() {
  var hovered: Spot? = none
  var pointer_id = 0

  fn press(event: PointerEvent) {
    // A second finger means a pinch, and not a brick.
    if hand.stroke is not none { return hand.cancel_stroke() }
    @pointer_id = event.id
    if event.button == main_button { hand.begin_stroke(spot_under(event), hand.tool) }
    if event.button == right_button { hand.begin_stroke(spot_under(event), :joint) }
  }

  fn follow(event: PointerEvent) {
    @hovered = if event.touch { none } else { spot_under(event) }
    if event.id == @pointer_id { hand.extend_stroke(spot_under(event)) }
  }

  wall = frame_of_wall(job.puzzle.plan)

  if @hovered is some(spot) and hand.stroke is none and not job.is_finished { <Aim spot={spot}/> }
  <rect
    class="pad"
    width={wall.width}
    height={wall.height}
    on.pointerdown={press(event)}
    on.pointermove={follow(event)}
    on.pointerup={if event.id == @pointer_id { hand.end_stroke() }}
    on.pointercancel={hand.cancel_stroke()}
    on.pointerleave={@hovered = none}
    on.contextmenu={event.prevent_default()}
  />
}

fn spot_under(event: PointerEvent) -> Spot {
  spot_at(job.puzzle.plan, event.x / event.width, event.y / event.height)
}

// Shows what a press would act on.
view Aim(spot: Spot) {
  plan = job.puzzle.plan

  <g class="aim" data-parcel={if hand.tool != :erase { hand.slip.map(letter) }}>
    if hand.tool == :joint {
      if plan.is_inner(spot.seam) { <Joint seam={spot.seam}/> }
    } else if plan.is_wall(spot.square.row, spot.square.column) {
      <path d={frame_of(spot.square.span()).path()}/>
    }
  </g>
}
