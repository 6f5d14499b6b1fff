// Small walls for the other tests.
import ./shapes { Brick, Span }

pub fn span(row: Int, start: Int, end: Int) -> Span { Span { row, start, end } }

// Reads rows such as "Aaa.Bb", in which each brick begins with its parcel's capital letter.
pub fn bricks_in(drawing: Str) -> List<Brick> {
  var bricks = List<Brick>()
  for row, line in drawing.lines() {
    for column, symbol in line.bytes {
      if symbol is 'A'..='Z' {
        bricks.push(Brick { span: span(row, column, column + 1), parcel: Int(symbol - 'A') })
      } else if symbol is 'a'..='z' {
        bricks[bricks.size - 1].span.end += 1
      }
    }
  }

  bricks
}
