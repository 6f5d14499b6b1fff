// What a wall needs if it's to be worked on, by the pointer or by the keys.
import ../play/strokes { Spot }
import ../scene/layout { frame_of, frame_of_wall, spot_at }
import ../wall/puzzle { Plan }
import ../wall/shapes { Square }

const main_button = 0
const right_button = 2

// How soon and how near a press has to follow another, to be the second half of a double click.
const double_click_ms = 500.0
const double_click_pixels = 25.0

var last_release: PointerEvent? = none

// The page passes on each press that ends outside the picture, since any may uncover a wall.
pub fn note_release(event: PointerEvent) { @last_release = event }

fn is_second_half(press: PointerEvent) -> Bool {
  first = @last_release else return false
  press.time_stamp - first.time_stamp <= double_click_ms
    and (press.client_x - first.client_x).hypot(press.client_y - first.client_y)
      <= double_click_pixels
}

// Holds the picture and takes the focus. `spoken` describes the cursor's square to a screen reader.
pub view Easel(spoken: Str, children: view(), ...div) {
  <div class="easel" role="application" tabindex="0" on.pointerup={event.stop_propagation()} ...>
    children()
    <p class="sr-only" aria-live="polite">{spoken}</p>
  </div>
}

pub view Cursor(square: Square) { <path class="cursor" d={frame_of(square.span()).path()}/> }

pub data Press { spot: Spot, is_right: Bool }

// An unseen sheet over the wall, which hears the pointer. `aim` is drawn where a mouse hovers.
pub view Pad(
  plan: Plan,
  is_mid_stroke: Bool,
  aim: view(Spot),
  on.begin: Press,
  on.extend: Spot,
  on.end,
  on.cancel,
) {
  var hovered: Spot? = none
  var pointer_id: Int? = none

  fn spot_under(event: PointerEvent) -> Spot {
    spot_at(plan, event.x / event.width, event.y / event.height)
  }

  fn press(event: PointerEvent) {
    // A second finger means a pinch, and not a brick.
    if is_mid_stroke { return on.cancel() }
    if is_second_half(event) { return }
    @pointer_id = event.id
    if event.button == main_button or event.button == right_button {
      on.begin(Press { spot: spot_under(event), is_right: event.button == right_button })
    }
  }

  fn follow(event: PointerEvent) {
    @hovered = if event.touch { none } else { spot_under(event) }
    if event.id == @pointer_id { on.extend(spot_under(event)) }
  }

  // Once it's lifted, a mouse mustn't steer a stroke that the keys began.
  fn lift(event: PointerEvent) {
    if event.id != @pointer_id { return }
    @pointer_id = none
    on.end()
  }

  wall = frame_of_wall(plan)

  if @hovered is some(spot) and not is_mid_stroke { aim(spot) }
  <rect
    class="pad"
    width={wall.width}
    height={wall.height}
    on.pointerdown={press(event)}
    on.pointermove={follow(event)}
    on.pointerup={lift(event)}
    on.pointercancel={on.cancel()}
    on.pointerleave={@hovered = none}
    on.contextmenu={event.prevent_default()}
  />
}
