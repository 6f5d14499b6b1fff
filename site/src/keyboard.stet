// What the keys do alike on the wall and on the draft.
import widgets/shortcuts { Command, Keys }
import ./wall/puzzle { Plan, letter }
import ./wall/shapes { Square, longest_brick }

pub helper arrow_cursor(plan: fn() -> Plan) {
  var last_square: Square? = none

  // The square that the keys act on. There's none until an arrow key is pressed.
  pub live square = @last_square.map(it => within_plan(plan(), it))

  pub fn hide() { @last_square = none }

  // Returns false if the key isn't an arrow.
  pub fn move_by(key: Str) -> Bool {
    (down, across) = step_of(key) else return false
    @last_square = match @square {
      some(from) => Square { row: from.row + down, column: from.column + across }
      none => Square { row: 0, column: 0 }
    }

    true
  }
}

table step_of(key: Str) -> (Int, Int)? {
  "ArrowUp"    => (-1, 0)
  "ArrowDown"  => (1, 0)
  "ArrowLeft"  => (0, -1)
  "ArrowRight" => (0, 1)
  else         => none
}

fn within_plan(plan: Plan, square: Square) -> Square {
  Square {
    row: square.row.clamp(0, plan.height() - 1),
    column: square.column.clamp(0, plan.width() - 1),
  }
}

// A digit for each length of brick.
pub fn length_keys<T>(action_for: fn(Int) -> T) -> List<Command<T>> {
  List.filled_by(longest_brick, i => unlisted(action_for(i + 1), "{i + 1}"))
}

// A letter for each parcel.
pub fn parcel_keys<T>(count: Int, action_for: fn(Int) -> T) -> List<Command<T>> {
  List.filled_by(count, parcel => unlisted(action_for(parcel), letter(parcel).lower_ascii()))
}

// The help describes the digits and the letters in a sentence, so they need no labels.
fn unlisted<T>(take id: T, key: Text) -> Command<T> {
  Command { id, label: "", keys: Keys.of(key) else panic("a digit or a letter is a key") }
}
