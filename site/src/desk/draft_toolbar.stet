// The pens, the colors, and the house's size and roof.
import icons { Icon }
import widgets/dialog
import ../design/facade { Height, Width, highest, lowest, narrowest, widest }
import ../design/gestures { Pen }
import ../drafting
import ../pencil
import ../wall/puzzle { letter }
import ../works/catalog { Roof }
import ../works/packing { most_parcels }
import ./controls { Bar, HistoryButtons, Tools }

table directions(pen: Pen, has_color: Bool) -> Str {
  :lay    | true  => "Drag along a row to lay a brick in the color that you hold, or tap for a 1."
  :lay    | false => "Drag along a row to lay a brick. Pick up a color to give it a parcel."
  :paint  | true  => "Tap or drag over bricks to give them to this parcel."
  :paint  | false => "Pick up a color, or tap a brick to take its color off."
  :stamp  | _     => "Tap a square of a colored brick to put its parcel's stamp there."
  :window | _     => "Drag out a window. It replaces any opening that it shares an edge with."
  :door   | _     => "Drag along the top of a door. It reaches down to the ground."
  :erase  | _     => "Tap or drag to rub out bricks, windows and doors."
}

action ask_to_start_over() {
  skip if running

  agrees = await dialog.confirm(
    "Start this draft over?",
    detail: "Its bricks, windows and doors will go, and so will its size and roof.",
    accept: "Clear the draft",
    decline: "Keep it",
    is_destructive: true,
  )
  if agrees { drafting.start_over() }
}

pub view DraftToolbar() {
  <p class="directions">{directions(pencil.pen, pencil.color is not none)}</p>
  <Bar>
    <Tools tools={Pen.all} chosen={pencil.pen} on.choose={pencil.choose_pen(value)}>
      view label(pen) { <span class="pen"><PenIcon pen={pen}/>{pen.label}</span> }
    </Tools>
    <div class="colors" role="group" aria-label="Colors">
      for parcel in 0..most_parcels {
        <button
          data-parcel={letter(parcel)}
          aria-label="Color {letter(parcel)}"
          aria-pressed={pencil.color == parcel}
          on.click={pencil.toggle_color(parcel)}
        >
          {letter(parcel)}
        </button>
      }
    </div>
    <HistoryButtons
      can_undo={drafting.history.can_undo()}
      can_redo={drafting.history.can_redo()}
      is_blank={drafting.is_blank}
      on.undo={drafting.undo_step()}
      on.redo={drafting.redo_step()}
      on.start_over={ask_to_start_over()}
    />
  </Bar>
}

view PenIcon(pen: Pen) {
  match pen {
    :lay => <Icon name={icons.brick_wall}/>
    :paint => <Icon name={icons.paintbrush}/>
    :stamp => <Icon name={icons.stamp}/>
    :window => <Icon name={icons.grid_2x2}/>
    :door => <Icon name={icons.door_closed}/>
    :erase => <Icon name={icons.eraser}/>
  }
}

table name_of(roof: Roof) -> Str {
  :gable  => "Gable"
  :tiles  => "Tiles"
  :thatch => "Thatch"
  :spire  => "Spire"
  :coping => "Coping"
}

pub view Measurements() {
  shape = drafting.current.facade

  fn resize(width: Width, height: Height) {
    drafting.revise(drafting.current.resized(width, height))
  }

  <div class="note measurements">
    <label>
      "Width"
      <select value={shape.width} on.change={resize(value, shape.height)}>
        for width in narrowest..=widest { <option value="{width}">"{width}"</option> }
      </select>
    </label>
    <label>
      "Height"
      <select value={shape.height} on.change={resize(shape.width, value)}>
        for height in lowest..=highest { <option value="{height}">"{height}"</option> }
      </select>
    </label>
    <label>
      "Roof"
      <select value={shape.roof} on.change={drafting.revise(drafting.current.with_roof(value))}>
        for roof in Roof.all { <option value={roof.name}>{name_of(roof)}</option> }
      </select>
    </label>
  </div>
}
