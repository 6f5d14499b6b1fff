// What a press or a drag does to a draft.
import ../play/strokes { dragged_span, squares_along }
import ../wall/shapes { Square }
import ./draft { Draft, Piece }
import ./facade { Opening }

pub table Pen | label: Str {
  lay         | "Lay"
  paint       | "Paint"
  stamp       | "Stamp"
  window      | "Window"
  door        | "Door"
  erase       | "Erase"
}

// `parcel` is the color that was in hand when the gesture began.
pub data Gesture { pen: Pen, parcel: Int?, first: Square, rest: List<Square> = [] }

pub fn Gesture.last(self) -> Square { @rest.last() else @first }

pub fn Gesture.draft_after(self, draft: Draft) -> Draft {
  match @pen {
    :lay => {
      piece = Piece { span: dragged_span(draft.facade.plan(), @first, @last()), parcel: @parcel }
      if piece.fits(draft.facade) { draft.with_piece(piece) } else { draft }
    }
    :paint | :erase => @swept(draft)
    :stamp if draft.stamps.values().has(@last()) and @last() == @first =>
      draft.without_stamp(@last())
    :stamp => draft.with_stamp(@last())
    :window | :door => {
      opening = @opening(draft.facade.height)
      fits = opening.fits(draft.facade.width, draft.facade.height)
      if fits { draft.with_opening(opening) } else { draft }
    }
  }
}

fn Gesture.swept(self, take draft: Draft) -> Draft {
  var swept = draft
  for square in squares_along(@first, @rest) {
    if @pen == :erase {
      swept = swept.erased(square)
    } else if swept.piece_at(square) is some(piece) {
      swept = swept.with_piece(Piece { ..piece, parcel: @parcel })
    }
  }

  swept
}

// The rectangle between the gesture's two ends. A door goes on down to the ground.
fn Gesture.opening(self, ground: Int) -> Opening {
  Opening {
    is_door: @pen == :door,
    top: min(@first.row, @last().row),
    left: min(@first.column, @last().column),
    bottom: if @pen == :door { ground } else { max(@first.row, @last().row) + 1 },
    right: max(@first.column, @last().column) + 1,
  }
}
