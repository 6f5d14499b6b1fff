// The places on a wall. Rows count down from the top, and columns from the left.

pub const longest_brick = 4

pub data Square { row: Int, column: Int }

// The upright line on the left of a square, which is where a joint can go.
pub data Seam { row: Int, column: Int }

// Some squares that are side by side, from `start` up to but not including `end`.
pub data Span { row: Int, start: Int, end: Int }

// A parcel is known by the position of its slip in the puzzle.
pub data Brick { span: Span, parcel: Int }

pub fn Square.span(self) -> Span { Span { row: @row, start: @column, end: @column + 1 } }

pub fn Seam.before(self) -> Square { Square { row: @row, column: @column - 1 } }

pub fn Seam.after(self) -> Square { Square { row: @row, column: @column } }

pub fn Span.length(self) -> Int { @end - @start }

pub fn Span.left(self) -> Seam { Seam { row: @row, column: @start } }

pub fn Span.right(self) -> Seam { Seam { row: @row, column: @end } }

pub fn Span.squares(self) -> List<Square> {
  claim every square: Square { result.has(square) == @covers(square) }

  var squares = List<Square>()
  for column in @start..@end { squares.push(Square { row: @row, column }) }

  squares
}

pub fn Span.inner_seams(self) -> List<Seam> {
  claim every seam: Seam {
    result.has(seam) == (seam.row == @row and @start < seam.column < @end)
  }

  var seams = List<Seam>()
  for column in (@start + 1)..@end { seams.push(Seam { row: @row, column }) }

  seams
}

// Every span of this length that lies inside this one.
pub fn Span.parts(self, length: Int) -> List<Span> {
  claim every part: Span {
    result.has(part)
      == (part.row == @row
        and @start <= part.start
        and part.end <= @end
        and part.end - part.start == length)
  }

  var parts = List<Span>()
  for start in @start..=(@end - length) {
    parts.push(Span { row: @row, start, end: start + length })
  }

  parts
}

pub fn Span.covers(self, square: Square) -> Bool {
  @row == square.row and @start <= square.column < @end
}

pub spec fn Span.holds(self, part: Span) -> Bool {
  @row == part.row and @start <= part.start < part.end <= @end
}

pub fn Span.overlaps(self, other: Span) -> Bool {
  @row == other.row and @start < other.end and other.start < @end
}

// Two spans meet end to end, or one rests on the other. Meeting at a corner isn't enough.
pub spec fn share_an_edge(a: Span, b: Span) -> Bool {
  (a.row == b.row and (a.end == b.start or b.end == a.start))
    or ((a.row - b.row == 1 or b.row - a.row == 1) and a.start < b.end and b.start < a.end)
}

pub fn Span.touches(self, other: Span) -> Bool {
  claim result == share_an_edge(self, other)

  if @row == other.row { return @end == other.start or other.end == @start }
  (@row == other.row + 1 or other.row == @row + 1) and @start < other.end and other.start < @end
}

spec fn are_neighbors(a: Square, b: Square) -> Bool {
  (a.row == b.row and (a.column + 1 == b.column or b.column + 1 == a.column))
    or (a.column == b.column and (a.row + 1 == b.row or b.row + 1 == a.row))
}

// Two bricks share an edge just when a square of one is next to a square of the other.
pub proof fn edges_are_between_squares(a: Span, b: Span) {
  require a.start < a.end and b.start < b.end and not a.overlaps(b)
  claim share_an_edge(a, b) == any mine: Square {
    any theirs: Square {
      a.covers(mine) and b.covers(theirs) and are_neighbors(mine, theirs)
    }
  }

  mine = Square { row: a.row, column: min(max(a.start, b.start), a.end - 1) }
  theirs = Square { row: b.row, column: min(max(a.start, b.start), b.end - 1) }
  prove if share_an_edge(a, b) {
    a.covers(mine) and b.covers(theirs) and are_neighbors(mine, theirs)
  }
}
