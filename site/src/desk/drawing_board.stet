// The picture of the draft, and the pointer's work on it.
import ../design/draft { Draft }
import ../draft_commands
import ../drafting
import ../pencil
import ../scene/layout { frame_of }
import ../scene/masonry { DraftMasonry, DraftStamps, Joint }
import ../scene/openings { Openings }
import ../scene/scene { Plot }
import ../wall/puzzle { letter }
import ../wall/shapes { Span, Square }
import ./easel { Cursor, Easel, Pad }

pub view DrawingBoard() {
  plan = pencil.preview.facade.plan()

  <Easel
    aria-label="The draft"
    spoken={draft_commands.cursor.square.map(square => spoken(pencil.preview, square)) else ""}
    on.keydown={draft_commands.press_on_draft(event)}
    on.pointerdown={draft_commands.cursor.hide()}
  >
    <Plot plan={plan} roof={pencil.preview.facade.roof} is_finished={false}>
      <DraftMasonry draft={pencil.preview}/>
      <Openings plan={plan}/>
      if pencil.gesture is none { <Marks/> }
      if draft_commands.cursor.square is some(square) {
        <Aim square={square}/>
        <Cursor square={square}/>
      }
      <Pad
        plan={plan}
        is_mid_stroke={pencil.gesture is not none}
        on.begin={if not value.is_right { pencil.begin_gesture(value.spot.square, pencil.pen) }}
        on.extend={pencil.extend_gesture(value.square)}
        on.end={pencil.end_gesture()}
        on.cancel={pencil.cancel_gesture()}
      >
        view aim(spot) { <Aim square={spot.square}/> }
      </Pad>
      <DraftStamps draft={pencil.preview}/>
    </Plot>
  </Easel>
}

// Describes a square for a screen reader.
fn spoken(draft: Draft, square: Square) -> Text {
  what: Text = if draft.piece_at(square) is some(piece) {
    owner = piece.parcel.map(parcel => "of parcel {letter(parcel)}") else "with no color"
    stamp = if draft.stamps.values().has(square) { ", stamped here" } else { "" }
    "a {piece.span.length()} {owner}{stamp}"
  } else {
    tile = draft.facade.plan().tile(square.row, square.column)
    if tile == :wall { "bare" } else { tile.name }
  }

  "Row {square.row + 1}, column {square.column + 1}: {what}"
}

// What's still to be done is marked more gently than what's wrong.
view Marks() {
  match drafting.standing {
    :faulty(faults) => {
      <g class="undone bare"><Outlines spans={faults.bare}/></g>
      <g class="undone uncolored"><Outlines spans={faults.uncolored}/></g>
      <g class="undone unstamped"><Outlines spans={spans_in(faults.unstamped)}/></g>
      <g class="wrong split"><Outlines spans={spans_in(faults.split)}/></g>
      <g class="wrong overfull"><Outlines spans={spans_in(faults.overfull)}/></g>
      <g class="wrong stacked">
        for seam in faults.stacked key (seam.row, seam.column) { <Joint seam={seam}/> }
      </g>
    }
    :unclear(spans) => <g class="wrong unclear"><Outlines spans={spans}/></g>
    :ready => {}
  }
}

fn spans_in(parcels: [Int]) -> List<Span> {
  parcels.flat_map(parcel => drafting.current.spans_of(parcel))
}

view Outlines(spans: [Span]) {
  for span in spans key (span.row, span.start) {
    frame = frame_of(span)
    <rect x={frame.x + 3} y={frame.y + 3} width={frame.width - 6} height={frame.height - 6} rx="3"/>
  }
}

// Shows what a press would act on.
view Aim(square: Square) {
  <path
    class="aim"
    data-parcel={if pencil.pen is :lay | :paint { pencil.color.map(letter) }}
    d={frame_of(square.span()).path()}
  />
}
