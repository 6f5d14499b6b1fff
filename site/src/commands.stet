// Playing from the keyboard.
import widgets/shortcuts { Command, Keys }
import ./advice
import ./hand
import ./job
import ./play/strokes { Spot, Tool }
import ./wall/puzzle { Plan, letter }
import ./wall/shapes { Square, longest_brick }

pub type Action = lay(length: Int) | slip(parcel: Int) | next_tool | put_down | ask | undo | redo

pub const general: List<Command<Action>> = [
  Command { id: :next_tool, label: "Take the next tool", keys: "t" },
  Command { id: :put_down, label: "Put the slip down", keys: "escape" },
  Command { id: :ask, label: "Ask for a hint", keys: "?" },
  Command { id: :undo, label: "Undo", keys: "mod+z" },
  Command { id: :redo, label: "Redo", keys: "mod+shift+z" },
]

live available = general
  + List.filled_by(longest_brick, i => unlisted(Action.lay(i + 1), "{i + 1}"))
  + job.puzzle.parcels().map(parcel => unlisted(Action.slip(parcel), letter(parcel).lower_ascii()))

// The help describes the digits and the letters in a sentence, so they need no labels.
pub fn unlisted<T>(take id: T, key: Text) -> Command<T> {
  Command { id, label: "", keys: Keys.of(key) else panic("a digit or a letter is a key") }
}

var listener = shortcuts.Listener()
var last_square: Square? = none

// The square that the keys act on. There's none until an arrow key is pressed.
pub live cursor = @last_square.map(square => within_plan(job.puzzle.plan, square))

pub fn within_plan(plan: Plan, square: Square) -> Square {
  Square {
    row: square.row.clamp(0, plan.height() - 1),
    column: square.column.clamp(0, plan.width() - 1),
  }
}

pub fn hide_cursor() { @last_square = none }

pub fn press(event: KeyEvent) {
  chosen = @listener.press(event, @available) else return
  match chosen {
    :lay(length) => lay_brick(length)
    :slip(parcel) => hand.toggle_slip(parcel)
    :next_tool => hand.choose_tool(Tool.all[(Int(hand.tool) + 1) % Tool.all.size])
    :put_down => hand.let_go()
    :ask => advice.ask()
    :undo => job.undo_move()
    :redo => job.redo_move()
  }
}

// These keys have their usual meanings unless the wall has the focus.
pub fn press_on_wall(event: KeyEvent) {
  if event.key is " " | "Enter" {
    use_tool()
  } else {
    @last_square = after_arrow(@cursor, event.key) else return
  }

  event.prevent_default()
}

// Where a key takes a cursor, or none if it isn't an arrow.
pub fn after_arrow(from: Square?, key: Str) -> Square? {
  (down, across) = match key {
    "ArrowUp" => (-1, 0)
    "ArrowDown" => (1, 0)
    "ArrowLeft" => (0, -1)
    "ArrowRight" => (0, 1)
    else => return none
  }

  match from {
    some(square) => Square { row: square.row + down, column: square.column + across }
    none => Square { row: 0, column: 0 }
  }
}

fn use_tool() {
  hand.begin_stroke(spot_on(@cursor else return), hand.tool)
  hand.end_stroke()
}

// Even a 1 is laid as a drag, since a tap would lift or recolor a brick that's already there.
fn lay_brick(length: Int) {
  square = @cursor else return
  hand.begin_stroke(spot_on(square), :lay, can_be_tap: false)
  hand.extend_stroke(spot_on(Square { ..square, column: square.column + length - 1 }))
  hand.end_stroke()
}

pub fn spot_on(square: Square) -> Spot { Spot { square, seam: square.span().right() } }
