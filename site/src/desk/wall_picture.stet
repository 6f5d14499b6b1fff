// The picture of the house, and the pointer's work on it.
import ../advice
import ../hand
import ../job
import ../play/strokes { Spot }
import ../scene/layout { frame_of }
import ../scene/masonry { Joint }
import ../scene/scene { Scene }
import ../wall/puzzle { letter }
import ../wall/shapes { Square }
import ../wall_commands
import ./easel { Cursor, Easel, Pad }
import ./hint_chalk { HintChalk }

pub view WallPicture() {
  <Easel
    aria-label="The wall"
    spoken={wall_commands.cursor.square.map(square => spoken(square)) else ""}
    on.keydown={wall_commands.press_on_wall(event)}
    on.pointerdown={wall_commands.cursor.hide()}
  >
    <Scene house={job.house} sheet={hand.preview} is_finished={job.is_finished}>
      if hand.stroke is none { <FaultMarks/> }
      if advice.shown is some(hint) { <HintChalk hint={hint}/> }
      if wall_commands.cursor.square is some(square) {
        <Aim spot={wall_commands.spot_on(square)}/>
        <Cursor square={square}/>
      }
      <Pad
        plan={job.puzzle.plan}
        is_mid_stroke={hand.stroke is not none}
        on.begin={hand.begin_stroke(value.spot, if value.is_right { :joint } else { hand.tool })}
        on.extend={hand.extend_stroke(value)}
        on.end={hand.end_stroke()}
        on.cancel={hand.cancel_stroke()}
      >
        view aim(spot) {
          if not job.is_finished { <Aim spot={spot}/> }
        }
      </Pad>
    </Scene>
  </Easel>
}

// Describes a square for a screen reader.
fn spoken(square: Square) -> Text {
  what: Text = if job.puzzle.stamp_on(square.span()) is some(parcel) {
    "stamp {letter(parcel)}{job.puzzle.slips[parcel].stamped}"
  } else if job.sheet.paint(square) is some(parcel) {
    "parcel {letter(parcel)}"
  } else {
    job.puzzle.plan.tile(square.row, square.column).name
  }

  beside = match job.sheet.line(square.span().right()) {
    :open => ""
    :joint => ", joint to the right"
    :tie => ", no joint to the right"
  }

  "Row {square.row + 1}, column {square.column + 1}: {what}{beside}"
}

view FaultMarks() {
  for i, fault in job.faults key i {
    <g class="fault">
      for j, span in fault.spans key j { <path d={frame_of(span).path()}/> }
      for j, seam in fault.joints key j { <Joint seam={seam}/> }
    </g>
  }
}

// Shows what a press would act on.
view Aim(spot: Spot) {
  plan = job.puzzle.plan

  <g class="aim" data-parcel={if hand.tool != :erase { hand.slip.map(letter) }}>
    if hand.tool == :joint {
      if plan.is_inner(spot.seam) { <Joint seam={spot.seam}/> }
    } else if plan.is_wall(spot.square.row, spot.square.column) {
      <path d={frame_of(spot.square.span()).path()}/>
    }
  </g>
}
