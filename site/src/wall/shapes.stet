// The places on a wall. Rows count down from the top, and columns from the left.

pub const longest_brick = 4

pub data Square { row: Int, column: Int }

// The upright line on the left of a square, which is where a joint can go.
pub data Seam { row: Int, column: Int }

// Some squares that are side by side, from `start` up to but not including `end`.
pub data Span { row: Int, start: Int, end: Int }

// A parcel is known by the position of its slip in the puzzle.
pub data Brick { span: Span, parcel: Int }

pub fn Square.span(self) -> Span { Span { row: @row, start: @column, end: @column + 1 } }

pub fn Seam.before(self) -> Square { Square { row: @row, column: @column - 1 } }

pub fn Seam.after(self) -> Square { Square { row: @row, column: @column } }

pub fn Span.length(self) -> Int { @end - @start }

pub fn Span.left(self) -> Seam { Seam { row: @row, column: @start } }

pub fn Span.right(self) -> Seam { Seam { row: @row, column: @end } }

pub fn Span.squares(self) -> List<Square> {
  var squares = List<Square>()
  for column in @start..@end { squares.push(Square { row: @row, column }) }

  squares
}

pub fn Span.inner_seams(self) -> List<Seam> {
  var seams = List<Seam>()
  for column in (@start + 1)..@end { seams.push(Seam { row: @row, column }) }

  seams
}

// Every span of this length that lies inside this one.
pub fn Span.parts(self, length: Int) -> List<Span> {
  var parts = List<Span>()
  for start in @start..=(@end - length) {
    parts.push(Span { row: @row, start, end: start + length })
  }

  parts
}

pub fn Span.covers(self, square: Square) -> Bool {
  @row == square.row and @start <= square.column < @end
}

pub fn Span.overlaps(self, other: Span) -> Bool {
  @row == other.row and @start < other.end and other.start < @end
}

// Two spans touch if they share some of an edge. Meeting at a corner isn't enough.
pub fn Span.touches(self, other: Span) -> Bool {
  if @row == other.row { return @end == other.start or other.end == @start }
  (@row == other.row + 1 or other.row == @row + 1) and @start < other.end and other.start < @end
}
