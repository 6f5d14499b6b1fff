// The picture of the draft, and the pointer's work on it.
import ../pencil
import ../scene/layout { frame_of }
import ../scene/masonry { DraftMasonry, DraftStamps }
import ../scene/openings { Openings }
import ../scene/scene { Plot }
import ../wall/puzzle { letter }
import ../wall/shapes { Square }
import ./easel { Easel, Pad }

pub view DrawingBoard() {
  plan = pencil.preview.facade.plan()

  <Easel aria-label="The draft" spoken="">
    <Plot plan={plan} roof={pencil.preview.facade.roof} is_finished={false}>
      <DraftMasonry draft={pencil.preview}/>
      <Openings plan={plan}/>
      <Pad
        plan={plan}
        is_mid_stroke={pencil.gesture is not none}
        on.begin={if not value.is_right { pencil.begin_gesture(value.spot.square, pencil.pen) }}
        on.extend={pencil.extend_gesture(value.square)}
        on.end={pencil.end_gesture()}
        on.cancel={pencil.cancel_gesture()}
      >
        view aim(spot) { <Aim square={spot.square}/> }
      </Pad>
      <DraftStamps draft={pencil.preview}/>
    </Plot>
  </Easel>
}

// Shows what a press would act on.
view Aim(square: Square) {
  <path
    class="aim"
    data-parcel={if pencil.pen is :lay | :paint { pencil.color.map(letter) }}
    d={frame_of(square.span()).path()}
  />
}
