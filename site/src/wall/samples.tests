// Small walls for the other tests.
import ./puzzle { Puzzle }
import ./shapes { Brick, Seam, Span, Square }
import ./sheet { Sheet, marks_for }

pub fn square(row: Int, column: Int) -> Square { Square { row, column } }

pub fn seam(row: Int, column: Int) -> Seam { Seam { row, column } }

pub fn span(row: Int, start: Int, end: Int) -> Span { Span { row, start, end } }

// Reads rows such as "Aaa.Bb", in which each brick begins with its parcel's capital letter.
pub fn bricks_in(drawing: Str) -> List<Brick> {
  var bricks = List<Brick>()
  for row, line in drawing.lines() {
    for column, symbol in line.bytes {
      if symbol is 'A'..='Z' {
        bricks.push(Brick { span: span(row, column, column + 1), parcel: Int(symbol - 'A') })
      } else if symbol is 'a'..='z' {
        bricks[bricks.size - 1].span.end += 1
      }
    }
  }

  bricks
}

pub fn sheet_with(puzzle: Puzzle, drawing: Str) -> Sheet {
  var sheet = Sheet(puzzle)
  for brick in bricks_in(drawing) {
    for mark in marks_for(puzzle.plan, brick) { sheet.add(mark) }
  }

  sheet
}
