// What arrives in the mail: the plan of a wall, and a packing slip for each parcel.
import ./shapes { Seam, Span, Square }

// There's no parcel I, since its stamp would look like a number.
const letters = "ABCDEFGHJKLM"

pub type Tile = wall | window | door | sky

pub data Plan { rows: List<List<Tile>> }

// The parcel's brick that covers the square `stamp` is `stamped` squares long.
pub data Slip { stamp: Square, stamped: Int, others: List<Int> }

pub data Puzzle { plan: Plan, slips: List<Slip> }

table tile_for(symbol: u8) -> Tile {
  'o'  => :window
  '='  => :door
  '.'  => :sky
  else => :wall
}

// Reads a drawing in which `o` is a window, `=` is a door, `.` is sky and the rest is wall.
pub fn Plan.new(drawing: Str) -> Plan {
  Plan { rows: drawing.lines().map(line => line.bytes.map(tile_for)) }
}

pub fn Plan.height(self) -> Int { @rows.size }

pub fn Plan.width(self) -> Int { @rows.first()?.size else 0 }

pub fn Plan.tile(self, row: Int, column: Int) -> Tile {
  if 0 <= row < @rows.size and 0 <= column < @rows[row].size { @rows[row][column] } else { :sky }
}

pub fn Plan.is_wall(self, row: Int, column: Int) -> Bool { @tile(row, column) == :wall }

// Only a seam with wall on both sides can hold a joint. The side of a window never does.
pub fn Plan.is_inner(self, seam: Seam) -> Bool {
  @is_wall(seam.row, seam.column) and @is_wall(seam.row, seam.column - 1)
}

pub fn Plan.has_room_for(self, span: Span) -> Bool {
  for column in span.start..span.end {
    if not @is_wall(span.row, column) { return false }
  }

  span.start < span.end
}

pub fn Slip.lengths(self) -> List<Int> { [@stamped] + @others }

pub fn Puzzle.parcels(self) -> List<Int> { List.filled_by(@slips.size, parcel => parcel) }

// The first parcel whose stamp is on a span.
pub fn Puzzle.stamp_on(self, span: Span) -> Int? {
  @slips.find_where(slip => span.covers(slip.stamp))
}

pub fn letter(parcel: Int) -> Text { "{Char(letters[parcel])}" }

// Reads a plan that has a capital letter on each stamp, and slips such as "321 24". That gives
// parcel A a 3, a 2 and a 1, of which the first is the stamped one.
pub fn Puzzle.new(drawing: Str, slips: Str) -> Puzzle {
  var puzzle = Puzzle { plan: Plan(drawing), slips: [] }
  for parcel, digits in slips.split(' ').list() {
    lengths = digits.bytes.map(digit => Int(digit.to_digit(10) else panic("a length is a digit")))
    stamp = find_stamp(drawing, parcel) else panic("every slip has a stamp")
    puzzle.slips.push(Slip { stamp, stamped: lengths[0], others: lengths[1..] })
  }

  puzzle
}

fn find_stamp(drawing: Str, parcel: Int) -> Square? {
  for row, line in drawing.lines() {
    if line.bytes.find_bytes(letter(parcel)) is some(column) { return Square { row, column } }
  }

  none
}
