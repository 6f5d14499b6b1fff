// The parts of the bar under a wall.
import icons { Icon }

pub view Bar(children: view()) { <div class="toolbar">children()</div> }

pub view Tools<T: Equal + Copy + Owned>(tools: [T], chosen: T, label: view(T), on.choose: T) {
  <div class="tools" role="group" aria-label="Tools">
    for i, tool in tools key i {
      <button aria-pressed={chosen == tool} on.click={on.choose(tool)}>label(tool)</button>
    }
  </div>
}

pub view HistoryButtons(
  can_undo: Bool,
  can_redo: Bool,
  is_blank: Bool,
  on.undo,
  on.redo,
  on.start_over,
) {
  <div class="history">
    <button
      class="icon ghost"
      aria-label="Undo"
      data-tip="Undo"
      disabled={not can_undo}
      on.click={on.undo()}
    >
      <Icon name={icons.undo_2}/>
    </button>
    <button
      class="icon ghost"
      aria-label="Redo"
      data-tip="Redo"
      disabled={not can_redo}
      on.click={on.redo()}
    >
      <Icon name={icons.redo_2}/>
    </button>
    <button
      class="icon ghost"
      aria-label="Start over"
      data-tip="Start over"
      disabled={is_blank}
      on.click={on.start_over()}
    >
      <Icon name={icons.rotate_ccw}/>
    </button>
  </div>
}
