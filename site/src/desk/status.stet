// The line under the picture, which names a broken rule or else says what the tool does.
import icons { Icon }
import ../hand
import ../job
import ../play/strokes { Tool }
import ../wall/puzzle { letter }

pub view Status() {
  <div class="status-bar">
    <p role="status" class.broken={not job.faults.is_empty()}>
      if job.is_finished {
        "Every brick is home, and the lights are on."
      } else if job.faults.first() is some(fault) {
        {fault.message}
      } else {
        {directions(hand.tool, hand.slip is not none)}
      }
    </p>
    if hand.slip is some(parcel) and not job.is_finished {
      <button
        class="small"
        data-parcel={letter(parcel)}
        aria-label="Put down {letter(parcel)}"
        on.click={hand.toggle_slip(parcel)}
      >
        "Holding {letter(parcel)}"
        <Icon name={icons.x}/>
      </button>
    }
  </div>
}

table directions(tool: Tool, has_slip: Bool) -> Str {
  :lay   | false => "Drag along a row to lay a brick. Pick up a slip to give it a color."
  :lay   | true  => "Drag to lay this parcel's bricks, or tap a brick to color it."
  :joint | _     => "Tap between two squares for a joint, and again to rule one out."
  :paint | false => "Drag from a stamp to spread its color, or pick up a slip."
  :paint | true  => "Tap or drag over the squares that belong to this parcel."
  :erase | _     => "Tap or drag to rub out bricks and marks."
}
