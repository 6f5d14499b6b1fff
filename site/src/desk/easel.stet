// What a wall needs if it's to be worked on, by the pointer or by the keys.
import ../play/strokes { Spot }
import ../scene/layout { frame_of, frame_of_wall, spot_at }
import ../wall/puzzle { Plan }
import ../wall/shapes { Square }

const main_button = 0
const right_button = 2

// Holds the picture and takes the focus. `spoken` describes the cursor's square to a screen reader.
pub view Easel(spoken: Str, children: view(), ...div) {
  <div class="board" role="application" tabindex="0" ...>
    children()
    <p class="sr-only" aria-live="polite">{spoken}</p>
  </div>
}

pub view Cursor(square: Square) { <path class="cursor" d={frame_of(square.span()).path()}/> }

pub data Press { spot: Spot, is_right: Bool }

// An unseen sheet over the wall, which hears the pointer. `aim` is drawn where a mouse hovers.
pub view Pad(
  plan: Plan,
  is_mid_stroke: Bool,
  aim: view(Spot),
  on.begin: Press,
  on.extend: Spot,
  on.end,
  on.cancel,
) {
  var hovered: Spot? = none
  var pointer_id: Int? = none

  fn spot_under(event: PointerEvent) -> Spot {
    spot_at(plan, event.x / event.width, event.y / event.height)
  }

  fn press(event: PointerEvent) {
    // A second finger means a pinch, and not a brick.
    if is_mid_stroke { return on.cancel() }
    @pointer_id = event.id
    if event.button == main_button or event.button == right_button {
      on.begin(Press { spot: spot_under(event), is_right: event.button == right_button })
    }
  }

  fn follow(event: PointerEvent) {
    @hovered = if event.touch { none } else { spot_under(event) }
    if event.id == @pointer_id { on.extend(spot_under(event)) }
  }

  // Once it's lifted, a mouse mustn't steer a stroke that the keys began.
  fn lift(event: PointerEvent) {
    if event.id != @pointer_id { return }
    @pointer_id = none
    on.end()
  }

  wall = frame_of_wall(plan)

  if @hovered is some(spot) and not is_mid_stroke { aim(spot) }
  <rect
    class="pad"
    width={wall.width}
    height={wall.height}
    on.pointerdown={press(event)}
    on.pointermove={follow(event)}
    on.pointerup={lift(event)}
    on.pointercancel={on.cancel()}
    on.pointerleave={@hovered = none}
    on.contextmenu={event.prevent_default()}
  />
}
