// Where the parts of a house go in its picture. The wall's top left corner is at (0, 0).
import ../play/strokes { Spot }
import ../wall/puzzle { Plan, Tile }
import ../wall/shapes { Seam, Span, Square }

pub const square_width = 48
pub const square_height = 38

pub data Frame { x: Int, y: Int, width: Int, height: Int }

pub fn Frame.path(self) -> Text { "M{@x} {@y}h{@width}v{@height}h{-@width}z" }

pub fn frame_of(span: Span) -> Frame {
  Frame {
    x: span.start * square_width,
    y: span.row * square_height,
    width: span.length() * square_width,
    height: square_height,
  }
}

pub fn frame_of_wall(plan: Plan) -> Frame {
  Frame { x: 0, y: 0, width: plan.width() * square_width, height: plan.height() * square_height }
}

// `across` and `down` go from 0 to 1 over the wall. A point beyond it counts as being at its edge.
pub fn spot_at(plan: Plan, across: F64, down: F64) -> Spot {
  x = across * F64(plan.width())
  row = (down * F64(plan.height())).floor().to_int_clamped(0, plan.height() - 1)
  Spot {
    square: Square { row, column: x.floor().to_int_clamped(0, plan.width() - 1) },
    seam: Seam { row, column: x.round().to_int_clamped(0, plan.width()) },
  }
}

// Finds the rectangles that a plan's windows, or its doors, fill.
pub fn openings(plan: Plan, kind: Tile) -> List<Frame> {
  var frames = List<Frame>()
  for row, tiles in plan.rows {
    for start, tile in tiles {
      is_corner = plan.tile(row - 1, start) != kind and plan.tile(row, start - 1) != kind
      if tile != kind or not is_corner { continue }
      var end = start, rows = 0
      while plan.tile(row, end) == kind { end += 1 }
      while plan.tile(row + rows, start) == kind { rows += 1 }
      frames.push(Frame { ..frame_of(Span { row, start, end }), height: rows * square_height })
    }
  }

  frames
}

test "each window is one frame, however many squares it fills" {
  expect openings(Plan("#oo#o\n#oo=#"), :window)
    == [Frame { x: 48, y: 0, width: 96, height: 76 }, Frame { x: 192, y: 0, width: 48, height: 38 }]
}
