// Building a wall from the keyboard.
import widgets/shortcuts { Command }
import ./advice
import ./hand
import ./job
import ./keyboard { arrow_cursor, length_keys, parcel_keys }
import ./play/strokes { Spot, Tool }
import ./wall/shapes { Square }

pub type Action = lay(length: Int) | slip(parcel: Int) | next_tool | put_down | ask | undo | redo

pub const general: List<Command<Action>> = [
  Command { id: :next_tool, label: "Take the next tool", keys: "t" },
  Command { id: :put_down, label: "Put the slip down", keys: "escape" },
  Command { id: :ask, label: "Ask for a hint", keys: "?" },
  Command { id: :undo, label: "Undo", keys: "mod+z" },
  Command { id: :redo, label: "Redo", keys: "mod+shift+z" },
]

live available = general
  + length_keys(length => Action.lay(length))
  + parcel_keys(job.puzzle.slips.size, parcel => Action.slip(parcel))

var listener = shortcuts.Listener()
pub live cursor = arrow_cursor(() => job.puzzle.plan)

pub fn press(event: KeyEvent) {
  chosen = @listener.press(event, @available) else return
  match chosen {
    :lay(length) => lay_brick(length)
    :slip(parcel) => hand.toggle_slip(parcel)
    :next_tool => hand.choose_tool(Tool.all[(Int(hand.tool) + 1) % Tool.all.size])
    :put_down => hand.let_go()
    :ask => advice.ask()
    :undo => job.undo_move()
    :redo => job.redo_move()
  }
}

// These keys have their usual meanings unless the wall has the focus.
pub fn press_on_wall(event: KeyEvent) {
  if event.key is " " | "Enter" { use_tool() } else if not @cursor.move_by(event.key) { return }

  event.prevent_default()
}

fn use_tool() {
  hand.begin_stroke(spot_on(@cursor.square else return), hand.tool)
  hand.end_stroke()
}

// Even a 1 is laid as a drag, since a tap would lift or recolor a brick that's already there.
fn lay_brick(length: Int) {
  square = @cursor.square else return
  hand.begin_stroke(spot_on(square), :lay, can_be_tap: false)
  hand.extend_stroke(spot_on(Square { ..square, column: square.column + length - 1 }))
  hand.end_stroke()
}

pub fn spot_on(square: Square) -> Spot { Spot { square, seam: square.span().right() } }
