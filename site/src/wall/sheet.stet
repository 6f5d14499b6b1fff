// The marks that have been made on a wall's plan, and the bricks that they add up to.
import json { Json }
import ./puzzle { Plan, Puzzle }
import ./shapes { Brick, Seam, Span, Square }

part proofs/sheet

// A tie says that there's no joint, so the squares on both sides are one brick.
pub type Line = open | joint | tie

pub type Mark = joint(Seam) | tie(Seam) | paint(square: Square, parcel: Int)

data Cell { left: Line = :open, parcel: Int? = none }

pub type Sheet { rows: List<List<Cell>> }
pub Sheet is Json

// A new sheet has only its stamps painted.
pub fn Sheet.new(puzzle: Puzzle) -> Sheet {
  claim every seam: Seam { result.line(seam) == :open }
  claim every square: Square {
    if result.paint(square) is some(parcel) { puzzle.slips.get(parcel)?.stamp == square }
  }

  var sheet = Sheet { rows: puzzle.plan.rows.map(tiles => List.filled(tiles.size, Cell {})) }
  for parcel, slip in puzzle.slips { sheet.set_paint(slip.stamp, parcel) }

  sheet
}

// Whether this sheet could have been made by playing the puzzle.
pub fn Sheet.fits(self, puzzle: Puzzle) -> Bool {
  @rows.map(cells => cells.size) == puzzle.plan.rows.map(tiles => tiles.size)
    and Sheet(puzzle).marks().all(mark => @has(mark))
    and @marks().all(mark => can_be_made(puzzle, mark))
}

fn can_be_made(puzzle: Puzzle, mark: Mark) -> Bool {
  match mark {
    :joint(seam) | :tie(seam) => puzzle.plan.is_inner(seam)
    :paint(square, parcel) =>
      puzzle.plan.is_wall(square.row, square.column) and 0 <= parcel < puzzle.slips.size
  }
}

fn Sheet.has_cell(self, row: Int, column: Int) -> Bool {
  0 <= row < @rows.size and 0 <= column < @rows[row].size
}

pub fn Sheet.line(self, seam: Seam) -> Line {
  if @has_cell(seam.row, seam.column) { @rows[seam.row][seam.column].left } else { :open }
}

pub fn Sheet.paint(self, square: Square) -> Int? {
  if @has_cell(square.row, square.column) { @rows[square.row][square.column].parcel } else { none }
}

pub fn Sheet.set_line(edit self, seam: Seam, line: Line) {
  @rows[seam.row][seam.column].left = line
}

pub fn Sheet.set_paint(edit self, square: Square, parcel: Int?) {
  @rows[square.row][square.column].parcel = parcel
}

pub fn Sheet.add(edit self, mark: Mark) {
  claim @has(mark)
  claim every seam: Seam {
    mark == :joint(seam) or mark == :tie(seam) or @line(seam) == old @line(seam)
  }

  claim every square: Square {
    (mark is :paint(painted, _) and painted == square) or @paint(square) == old @paint(square)
  }

  match mark {
    :joint(seam) => @set_line(seam, :joint)
    :tie(seam) => @set_line(seam, :tie)
    :paint(square, parcel) => @set_paint(square, parcel)
  }
}

// Two different marks for the same place.
spec fn are_rivals(mark: Mark, other: Mark) -> Bool {
  match mark {
    :joint(seam) => other == :tie(seam)
    :tie(seam) => other == :joint(seam)
    :paint(square, parcel) => other is :paint(place, color) and place == square and color != parcel
  }
}

pub fn Sheet.with_marks(take self, marks: [Mark]) -> Sheet {
  claim every mark: Mark {
    if result.has(mark) { @has(mark) or marks.has(mark) }
  }

  // Each mark is kept, unless another of them takes its place.
  claim every mark in marks {
    result.has(mark) or any other in marks { are_rivals(mark, other) }
  }

  var marked = self
  for mark in marks { marked.add(mark) }

  marked
}

pub fn Sheet.has(self, mark: Mark) -> Bool {
  match mark {
    :joint(seam) => @line(seam) == :joint
    :tie(seam) => @line(seam) == :tie
    :paint(square, parcel) => @paint(square) == parcel
  }
}

pub fn Sheet.contradicts(self, mark: Mark) -> Bool {
  match mark {
    :joint(seam) => @line(seam) == :tie
    :tie(seam) => @line(seam) == :joint
    :paint(square, parcel) => @paint(square) is some(other) and other != parcel
  }
}

pub fn Sheet.marks(self) -> List<Mark> {
  claim every mark: Mark { result.has(mark) == @has(mark) }

  var marks = List<Mark>()
  for row, cells in @rows {
    for column, cell in cells {
      if cell.left == :joint { marks.push(:joint(Seam { row, column })) }
      if cell.left == :tie { marks.push(:tie(Seam { row, column })) }
      if cell.parcel is some(parcel) { marks.push(:paint(Square { row, column }, parcel)) }
    }
  }

  marks
}

pub fn Sheet.seams_with(self, line: Line) -> List<Seam> {
  var seams = List<Seam>()
  for row, cells in @rows {
    for column, cell in cells {
      if cell.left == line { seams.push(Seam { row, column }) }
    }
  }

  seams
}

// Finds a joint that's directly above or below a seam.
pub fn Sheet.joint_in_line_with(self, seam: Seam) -> Seam? {
  above = Seam { ..seam, row: seam.row - 1 }
  below = Seam { ..seam, row: seam.row + 1 }
  if @line(above) == :joint { above } else if @line(below) == :joint { below } else { none }
}

// Whether a span has no paint but this parcel's.
pub fn Sheet.is_free_for(self, span: Span, parcel: Int) -> Bool {
  claim result == every column in span.start..span.end {
    if @paint(Square { row: span.row, column }) is some(other) { other == parcel }
  }

  for column in span.start..span.end {
    if @paint(Square { row: span.row, column }) is some(other) and other != parcel { return false }
  }

  true
}

pub spec fn Sheet.has_paint_on(self, span: Span, parcel: Int) -> Bool {
  any column in span.start..span.end { @paint(Square { row: span.row, column }) == parcel }
}

// The parcels whose colors are on a span, each listed once.
pub fn Sheet.paints(self, span: Span) -> List<Int> {
  claim result.all_distinct(parcel => parcel)
  claim every parcel: Int { result.has(parcel) == @has_paint_on(span, parcel) }

  var parcels = List<Int>()
  for column in span.start..span.end {
    if @paint(Square { row: span.row, column }) is some(parcel) { parcels.push_unique(parcel) }
  }

  parcels
}

spec fn Sheet.is_painted(self, brick: Brick) -> Bool {
  every column in brick.span.start..brick.span.end {
    @paint(Square { row: brick.span.row, column }) == brick.parcel
  }
}

// The parcel whose color is on the whole of a span.
pub fn Sheet.owner(self, span: Span) -> Int? {
  claim if result is some(parcel) { @is_painted(Brick { span, parcel }) }
  claim every parcel: Int {
    if span.start < span.end and @is_painted(Brick { span, parcel }) { result == parcel }
  }

  parcel = try @paint(Square { row: span.row, column: span.start })
  if span.squares().all(square => @paint(square) == parcel) { parcel } else { none }
}

// A stretch is some wall with no joint or gap in it.
pub spec fn Sheet.is_stretch(self, plan: Plan, span: Span) -> Bool {
  span.start < span.end and every column in span.start..span.end {
    plan.is_wall(span.row, column)
      and (column == span.start or @line(Seam { row: span.row, column }) != :joint)
  }
}

// A run is a stretch that's closed at each end by a joint, a gap or the wall's edge.
pub spec fn Sheet.is_run(self, plan: Plan, span: Span) -> Bool {
  @is_stretch(plan, span) and @is_closed(plan, span.left()) and @is_closed(plan, span.right())
}

spec fn Sheet.is_closed(self, plan: Plan, seam: Seam) -> Bool {
  not plan.is_inner(seam) or @line(seam) == :joint
}

// They're all runs, and they cover the wall.
spec fn Sheet.are_all_runs(self, plan: Plan, runs: [Span]) -> Bool {
  (every run in runs { @is_run(plan, run) }) and every square: Square {
    if plan.is_wall(square.row, square.column) {
      any run in runs { run.covers(square) }
    }
  }
}

pub fn Sheet.runs(self, plan: Plan) -> List<Span> {
  claim result.all_distinct(run => run) and @are_all_runs(plan, result)
  claim every span: Span {
    if @is_run(plan, span) { result.has(span) }
  }

  var runs = List<Span>()
  for row, tiles in plan.rows {
    var start = 0
    for column, tile in tiles {
      invariant 0 <= start <= column and @is_closed(plan, Seam { row, column: start })
      invariant start == column or @is_stretch(plan, Span { row, start, end: column + 1 })
      invariant @are_runs_before(plan, runs, (row, start))

      seam = Seam { row, column: column + 1 }
      if plan.is_inner(seam) and @line(seam) != :joint { continue }
      if tile == :wall { runs.push(Span { row, start, end: seam.column }) }
      start = seam.column
    }
  }

  prove every span: Span {
    if @is_run(plan, span) { runs.has(span) }
  } by {
    lists_every_run(self, plan, runs, span)
  }

  runs
}

pub fn Sheet.run_at(self, plan: Plan, square: Square) -> Span {
  claim @is_run(plan, result) and result.covers(square)

  @runs(plan).first_where(run => run.covers(square)) else panic("the square isn't on the wall")
}

// A square, with all of those that ties join it to.
pub fn Sheet.tied_to(self, square: Square) -> Span {
  claim result.covers(square) and @ties_all_of(result)
  claim @line(result.left()) != :tie and @line(result.right()) != :tie

  var span = square.span()
  while @line(span.left()) == :tie { span.start -= 1 }
  while @line(span.right()) == :tie { span.end += 1 }

  span
}

pub spec fn Sheet.ties_all_of(self, span: Span) -> Bool {
  every column in (span.start + 1)..span.end { @line(Seam { row: span.row, column }) == :tie }
}

pub fn Sheet.is_tied(self, span: Span) -> Bool {
  claim result == @ties_all_of(span)

  span.inner_seams().all(seam => @line(seam) == :tie)
}

// The run that a square is in, if that's tied into one brick. It may not be painted yet.
pub fn Sheet.brick_at(self, plan: Plan, square: Square) -> Span? {
  @runs(plan).first_where(run => run.covers(square) and @is_tied(run))
}

// The runs that are all one color. These are what a finished wall is judged by, so ties are
// optional.
pub fn Sheet.painted_runs(self, plan: Plan) -> List<Brick> {
  claim result.all_distinct(brick => brick.span)
  claim every brick: Brick {
    result.has(brick) == (@is_run(plan, brick.span) and @is_painted(brick))
  }

  @runs(plan).filter_map(span => Brick { span, parcel: try @owner(span) })
}

// A brick is laid once it's closed at both ends, tied throughout and painted.
pub spec fn Sheet.is_laid(self, plan: Plan, brick: Brick) -> Bool {
  @is_run(plan, brick.span) and @ties_all_of(brick.span) and @is_painted(brick)
}

pub fn Sheet.laid_bricks(self, plan: Plan) -> List<Brick> {
  claim result.all_distinct(brick => brick.span)
  claim every brick: Brick { result.has(brick) == @is_laid(plan, brick) }

  @painted_runs(plan).filter(brick => @is_tied(brick.span))
}

// The joints and ties that say that a span is one brick.
pub fn outline(plan: Plan, span: Span) -> List<Mark> {
  ends = [span.left(), span.right()].filter(seam => plan.is_inner(seam))
  ends.map(seam => Mark.joint(seam)) + span.inner_seams().map(seam => Mark.tie(seam))
}

pub fn marks_for(plan: Plan, brick: Brick) -> List<Mark> {
  outline(plan, brick.span) + brick.span.squares().map(square => Mark.paint(square, brick.parcel))
}
