// Drafts for the other tests.
import random { Rng }
import ../play/strokes { dragged_span }
import ../wall/puzzle { letter }
import ../wall/samples { bricks_in, square }
import ../works/packing { Packing }
import ./draft { Draft, Piece }
import ./facade { Facade, Opening }
import ./gestures { Gesture, Pen }
import ./verdict { judge }

pub const kiosk_facade = Facade(7, 3, :gable)
  .with_opening(Opening { is_door: false, top: 1, left: 1, bottom: 2, right: 2 })
  .with_opening(Opening { is_door: true, top: 1, left: 5, bottom: 3, right: 6 })

// Lays rows such as "Aaa.Bb", in which X is a brick with no color.
pub fn with_bricks(take draft: Draft, drawing: Str) -> Draft {
  var laid = draft
  for brick in bricks_in(drawing) {
    parcel = if brick.parcel == Int('X' - 'A') { none } else { some(brick.parcel) }
    laid = laid.with_piece(Piece { span: brick.span, parcel })
  }

  laid
}

// Draws bricks on the Kiosk's plan, and puts the stamps where the Kiosk has them.
pub fn kiosk_with(drawing: Str) -> Draft {
  with_bricks(Draft(kiosk_facade), drawing)
    .with_stamp(square(2, 0))
    .with_stamp(square(2, 4))
    .with_stamp(square(2, 6))
}

pub const kiosk = kiosk_with("BbbCccc\nA.Bbb.C\nAaaaB.C")

pub const kiosk_with_two_answers = kiosk.with_stamp(square(1, 3))
pub const kiosk_beyond_hints = kiosk.with_stamp(square(0, 3))

// However this is stamped, it has several answers.
pub const hopeless_kiosk = kiosk_with("AaaaCcc\nA.Aaa.C\nBBbbB.C").with_stamp(square(0, 0))

// A draft with no plain fault, whose stamps are put down at random.
pub fn random_draft(facade: Facade, parcel_size: Int, edit rng: Rng) -> Draft {
  packing = Packing(facade.plan(), parcel_size, edit rng)
  var draft = Draft(facade)
  for brick in packing.bricks() {
    draft = draft.with_piece(Piece { span: brick.span, parcel: brick.parcel })
  }

  for slip in packing.puzzle().slips { draft = draft.with_stamp(slip.stamp) }

  draft
}

// The same, on a small house of any shape, and with parcels that the workshop wouldn't pack.
pub fn odd_draft(edit rng: Rng) -> Draft {
  loop {
    (width, height) = (4 + rng.below(4), 3 + rng.below(3))
    var draft = Draft(Facade(width, height, :gable))
    for _ in 0..rng.below(6) {
      corners = List.filled_by(2, _ => square(rng.below(height), rng.below(width)))
      pen: Pen = if rng.chance(0.3) { :door } else { :window }
      draft =
        Gesture { pen, parcel: none, first: corners[0], rest: corners[1..] }.draft_after(draft)
    }

    while draft.bare_squares().first() is some(first) {
      span = dragged_span(draft.facade.plan(), first, square(0, first.column + rng.below(4)))
      neighbor = rng.choice(draft.pieces.filter(piece => piece.span.touches(span)))
      parcel = if neighbor is some(piece) and rng.chance(0.7) {
        piece.parcel
      } else {
        some(draft.parcels().size % 12)
      }

      draft = draft.with_piece(Piece { span, parcel })
    }

    for piece in rng.sample(draft.pieces, draft.pieces.size) {
      draft = draft.with_stamp(piece.span.squares()[rng.below(piece.span.length())])
    }

    if judge(draft) is not :faulty(_) { return draft }
  }
}

// Reads a draft back in the same form, with the plan's own symbols where there's no brick.
pub fn pictured(draft: Draft) -> Text {
  var rows = List<Text>()
  for row, tiles in draft.facade.plan().rows {
    var line = ""
    for column, tile in tiles {
      line.add(match draft.piece_at(square(row, column)) {
        some(piece) => {
          name = piece.parcel.map(letter) else "X"
          if piece.span.start == column { name } else { name.lower_ascii() }
        }
        none => if tile == :wall { "#" } else if tile == :door { "=" } else { "o" }
      })
    }

    rows.push(line)
  }

  rows.join("/")
}
