// Playing from the keyboard.
import widgets/shortcuts { Command, Keys }
import ./advice
import ./hand
import ./job
import ./play/strokes { Spot, Tool }
import ./wall/puzzle { letter }
import ./wall/shapes { Square, longest_brick }

pub type Action = lay(length: Int) | slip(parcel: Int) | next_tool | put_down | ask | undo | redo

pub const general: List<Command<Action>> = [
  Command { id: :next_tool, label: "Take the next tool", keys: "t" },
  Command { id: :put_down, label: "Put the slip down", keys: "escape" },
  Command { id: :ask, label: "Ask for a hint", keys: "?" },
  Command { id: :undo, label: "Undo", keys: "mod+z" },
  Command { id: :redo, label: "Redo", keys: "mod+shift+z" },
]

live available = general
  + List.filled_by(longest_brick, i => unlisted(:lay(i + 1), "{i + 1}"))
  + job.puzzle.parcels().map(parcel => unlisted(:slip(parcel), letter(parcel).lower_ascii()))

// The help describes the digits and the letters in a sentence, so they need no labels.
fn unlisted(id: Action, key: Text) -> Command<Action> {
  Command { id, label: "", keys: Keys.of(key) else panic("a digit or a letter is a key") }
}

var listener = shortcuts.Listener()
var last_square: Square? = none

// The square that the keys act on. There's none until an arrow key is pressed.
pub live cursor = @last_square.map(square => within_plan(square))

fn within_plan(square: Square) -> Square {
  plan = job.puzzle.plan
  Square {
    row: square.row.clamp(0, plan.height() - 1),
    column: square.column.clamp(0, plan.width() - 1),
  }
}

pub fn hide_cursor() { @last_square = none }

pub fn press(event: KeyEvent) {
  chosen = @listener.press(event, @available) else return
  match chosen {
    :lay(length) => lay_brick(length)
    :slip(parcel) => hand.toggle_slip(parcel)
    :next_tool => hand.choose_tool(Tool.all[(Int(hand.tool) + 1) % Tool.all.size])
    :put_down => hand.let_go()
    :ask => advice.ask()
    :undo => job.undo_move()
    :redo => job.redo_move()
  }
}

// These keys have their usual meanings unless the wall has the focus.
pub fn press_on_wall(event: KeyEvent) {
  match event.key {
    "ArrowUp" => move_cursor(-1, 0)
    "ArrowDown" => move_cursor(1, 0)
    "ArrowLeft" => move_cursor(0, -1)
    "ArrowRight" => move_cursor(0, 1)
    " " | "Enter" => use_tool()
    else => return
  }

  event.prevent_default()
}

fn move_cursor(down: Int, across: Int) {
  @last_square = match @cursor {
    some(square) => Square { row: square.row + down, column: square.column + across }
    none => Square { row: 0, column: 0 }
  }
}

fn use_tool() {
  hand.begin_stroke(spot_on(@cursor else return), hand.tool)
  hand.end_stroke()
}

// Even a 1 is laid as a drag, since a tap would lift or recolor a brick that's already there.
fn lay_brick(length: Int) {
  square = @cursor else return
  hand.begin_stroke(spot_on(square), :lay, can_be_tap: false)
  hand.extend_stroke(spot_on(Square { ..square, column: square.column + length - 1 }))
  hand.end_stroke()
}

pub fn spot_on(square: Square) -> Spot { Spot { square, seam: square.span().right() } }
