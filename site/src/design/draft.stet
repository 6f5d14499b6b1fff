// A wall that a player is designing. It may break the rules, but its parts always fit together.
import json { Json }
import ../hints/soundness { has_no_long_bricks }
import ../wall/puzzle { Puzzle, Slip }
import ../wall/shapes { Brick, Span, Square, longest_brick }
import ../works/catalog { Roof }
import ../works/packing { most_parcels }
import ./facade { Facade, Height, Opening, Width }

// A brick that may not have a color yet. A draft's parcels are known by their letters on the board.
pub data Piece { span: Span, parcel: Int? }

pub fn Piece.fits(self, facade: Facade) -> Bool {
  facade.has_room_for(@span)
    and @span.length() <= longest_brick
    and (@parcel is none or (@parcel is some(parcel) and 0 <= parcel < most_parcels))
}

fn Piece.lowered(self, rows: Int) -> Piece {
  Piece { ..self, span: Span { ..@span, row: @span.row + rows } }
}

fn has_square(pieces: [Piece], parcel: Int, square: Square) -> Bool {
  pieces.any(piece => piece.parcel == parcel and piece.span.covers(square))
}

pub type Draft {
  pub readonly facade: Facade,
  pub readonly pieces: List<Piece>,
  pub readonly stamps: Map<Int, Square>,
}
  claim every piece in @pieces { piece.fits(@facade) }

  // allow(slow-guard): only so many bricks fit a wall, and a reader stops at the first overlap.
  claim every i in 0..@pieces.size {
    every j in 0..i { not @pieces[i].span.overlaps(@pieces[j].span) }
  }

  // allow(slow-guard): a reader stops at the first stamp that isn't one of the 12 parcels'.
  claim every parcel, stamp in @stamps { has_square(@pieces, parcel, stamp) }

pub Draft is Json

pub fn Draft.new(facade: Facade) -> Draft { Draft { facade, pieces: [], stamps: Map() } }

// The stamps that are still on their own parcels.
fn stamps_on(pieces: [Piece], take stamps: Map<Int, Square>) -> Map<Int, Square> {
  claim every parcel: Int {
    result.get(parcel)
      == if stamps.get(parcel) is some(stamp) and has_square(pieces, parcel, stamp) {
        some(stamp)
      } else {
        none
      }
  }

  var kept = stamps
  kept.retain((parcel, stamp) => has_square(pieces, parcel, stamp))
  kept
}

pub fn Draft.piece_at(self, square: Square) -> Piece? {
  @pieces.first_where(piece => piece.span.covers(square))
}

pub fn Draft.bare_squares(self) -> List<Square> {
  List
    .filled_by(@facade.height, row => Span { row, start: 0, end: @facade.width })
    .flat_map(row => row.squares())
    .filter(square => @facade.has_room_for(square.span()) and @piece_at(square) is none)
}

pub fn Draft.with_roof(self, roof: Roof) -> Draft {
  Draft { ..self, facade: @facade.with_roof(roof) }
}

pub fn Draft.resized(self, width: Width, height: Height) -> Draft {
  claim result.facade == @facade.resized(width, height)

  // Each brick that still fits stays, as high above the ground as it was, and so does its stamp.
  claim result.pieces
    == @pieces.map(it => it.lowered(height - @facade.height)).filter(it => it.fits(result.facade))
  claim every parcel, stamp in @stamps {
    moved = Square { ..stamp, row: stamp.row + height - @facade.height }
    if has_square(result.pieces, parcel, moved) { result.stamps.get(parcel) == moved }
  }

  rows = height - @facade.height
  facade = @facade.resized(width, height)
  pieces = @pieces.map(piece => piece.lowered(rows)).filter(piece => piece.fits(facade))
  var stamps = Map<Int, Square>()
  for parcel, stamp in @stamps { stamps[parcel] = Square { ..stamp, row: stamp.row + rows } }

  Draft { facade, pieces, stamps: stamps_on(pieces, stamps) }
}

pub fn Draft.with_opening(self, opening: Opening) -> Draft {
  require opening.fits(@facade.width, @facade.height)
  claim result.facade == @facade.with_opening(opening)

  // Each brick that still fits stays, and so does its stamp.
  claim every it: Piece {
    result.pieces.has(it) == (@pieces.has(it) and it.fits(result.facade))
  }

  claim every parcel, stamp in @stamps {
    if has_square(result.pieces, parcel, stamp) { result.stamps.get(parcel) == stamp }
  }

  pieces = @pieces.filter(piece => not opening.cuts(piece.span))
  Draft { facade: @facade.with_opening(opening), pieces, stamps: stamps_on(pieces, @stamps) }
}

// A brick takes the place of any that it overlaps.
pub fn Draft.with_piece(take self, added: Piece) -> Draft {
  require added.fits(@facade)

  if @pieces.has(added) { return self }
  pieces = @pieces.filter(piece => not piece.span.overlaps(added.span)) + [added]
  Draft { ..self, pieces, stamps: stamps_on(pieces, @stamps) }
}

// Takes away the brick or the opening that's on a square.
pub fn Draft.erased(take self, square: Square) -> Draft {
  pieces = @pieces.filter(piece => not piece.span.covers(square))
  facade = @facade.without_openings_on(square.span())
  Draft { facade, pieces, stamps: stamps_on(pieces, @stamps) }
}

// Moves the stamp of whichever parcel has this square.
pub fn Draft.with_stamp(self, square: Square) -> Draft {
  var stamped = copy self
  if @piece_at(square) is some(piece) and piece.parcel is some(parcel) {
    stamped.stamps[parcel] = square
  }

  stamped
}

pub fn Draft.with_stamps(self, squares: [Square]) -> Draft {
  claim result.facade == @facade and result.pieces == @pieces

  var stamped = copy self
  for square in squares { stamped = stamped.with_stamp(square) }

  stamped
}

pub fn Draft.without_stamp(self, square: Square) -> Draft {
  var unstamped = copy self
  unstamped.stamps.retain((_, stamp) => stamp != square)
  unstamped
}

// The parcels that have bricks, in the order of their letters.
pub fn Draft.parcels(self) -> List<Int> {
  List.filled_by(most_parcels, it => it).filter(it => @pieces.any(piece => piece.parcel == it))
}

pub fn Draft.spans_of(self, parcel: Int?) -> List<Span> {
  @pieces.filter(piece => piece.parcel == parcel).map(piece => piece.span)
}

// The lengths of a parcel's bricks apart from the stamped one, from longest to shortest.
pub fn Draft.spares(self, parcel: Int) -> List<Int> {
  claim every length in result { 1 <= length <= longest_brick }
  claim every i in 1..result.size { result[i - 1] >= result[i] }

  @spans_of(parcel)
    .filter(span => not (@stamps.get(parcel) is some(stamp) and span.covers(stamp)))
    .map(span => span.length())
    .sorted()
    .reversed()
}

// This is none until the parcel has a stamp.
pub fn Draft.slip(self, parcel: Int) -> Slip? {
  stamp = try @stamps.get(parcel)
  stamped = @piece_at(stamp) else panic("a stamp is on a brick")
  Slip { stamp, stamped: stamped.span.length(), others: @spares(parcel) }
}

// What goes in the mail, where the letters close up.
pub fn Draft.puzzle(self) -> Puzzle {
  claim has_no_long_bricks(result)

  Puzzle { plan: @facade.plan(), slips: @parcels().filter_map(parcel => @slip(parcel)) }
}

// The colored bricks, with their letters closed up in the same way.
pub fn Draft.wall(self) -> List<Brick> {
  parcels = @parcels()
  @pieces.filter_map(piece => Brick {
    span: piece.span,
    parcel: try parcels.find(try piece.parcel),
  })
}
