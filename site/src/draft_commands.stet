// Designing from the keyboard.
import widgets/shortcuts { Command }
import ./design/gestures { Pen }
import ./drafting
import ./keyboard { arrow_cursor, length_keys, parcel_keys }
import ./pencil
import ./wall/shapes { Square }
import ./works/packing { most_parcels }

pub type Action = lay(length: Int) | color(parcel: Int) | next_pen | put_down | undo | redo

pub const general: List<Command<Action>> = [
  Command { id: :next_pen, label: "Take the next tool", keys: "t" },
  Command { id: :put_down, label: "Give up an opening, or put the color down", keys: "escape" },
  Command { id: :undo, label: "Undo", keys: "mod+z" },
  Command { id: :redo, label: "Redo", keys: "mod+shift+z" },
]

const available = general
  + length_keys(length => Action.lay(length))
  + parcel_keys(most_parcels, parcel => Action.color(parcel))

var listener = shortcuts.Listener()
pub live cursor = arrow_cursor(() => drafting.current.facade.plan())

pub fn press(event: KeyEvent) {
  chosen = @listener.press(event, available) else return
  match chosen {
    :lay(length) => lay_brick(length)
    :color(parcel) => pencil.toggle_color(parcel)
    :next_pen => pencil.choose_pen(Pen.all[(Int(pencil.pen) + 1) % Pen.all.size])
    :put_down => pencil.let_go()
    :undo => drafting.undo_step()
    :redo => drafting.redo_step()
  }
}

// These keys have their usual meanings unless the draft has the focus.
pub fn press_on_draft(event: KeyEvent) {
  if event.key is " " | "Enter" {
    if not event.repeat { use_pen() }
  } else {
    if not @cursor.move_by(event.key) { return }
    if @cursor.square is some(square) { pencil.extend_gesture(square) }
  }

  event.prevent_default()
}

// A window or a door takes two presses, at opposite corners.
fn use_pen() {
  square = @cursor.square else return
  if pencil.gesture is none {
    pencil.begin_gesture(square, pencil.pen)
    if pencil.pen is :window | :door { return }
  }

  pencil.end_gesture()
}

fn lay_brick(length: Int) {
  square = @cursor.square else return
  pencil.begin_gesture(square, :lay)
  pencil.extend_gesture(Square { ..square, column: square.column + length - 1 })
  pencil.end_gesture()
}
