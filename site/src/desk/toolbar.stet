import icons { Icon }
import widgets/dialog
import ../advice
import ../hand
import ../job
import ../play/strokes { Tool }
import ./inspection

table label_of(tool: Tool) -> Str {
  :lay   => "Lay"
  :joint => "Joint"
  :paint => "Paint"
  :erase => "Erase"
}

action ask_to_start_over() {
  skip if running

  asked_about = copy job.house
  agrees = await dialog.confirm(
    "Start this wall over?",
    detail: "Every brick and mark on it will be taken off.",
    accept: "Clear the wall",
    decline: "Keep it",
    is_destructive: true,
  )

  // Another tab may have replaced the special order meanwhile.
  if agrees and job.house == asked_about { job.start_over() }
}

pub view Toolbar() {
  <div class="toolbar">
    <div class="tools" role="group" aria-label="Tools">
      for tool in Tool.all {
        <button aria-pressed={hand.tool == tool} on.click={hand.choose_tool(tool)}>
          <ToolIcon tool={tool}/>
          {label_of(tool)}
        </button>
      }
    </div>
    <div class="history">
      <button
        class="icon ghost"
        aria-label="Undo"
        data-tip="Undo"
        disabled={not job.history.can_undo()}
        on.click={job.undo_move()}
      >
        <Icon name={icons.undo_2}/>
      </button>
      <button
        class="icon ghost"
        aria-label="Redo"
        data-tip="Redo"
        disabled={not job.history.can_redo()}
        on.click={job.redo_move()}
      >
        <Icon name={icons.redo_2}/>
      </button>
      <button
        class="icon ghost"
        aria-label="Start over"
        data-tip="Start over"
        disabled={job.is_blank}
        on.click={ask_to_start_over()}
      >
        <Icon name={icons.rotate_ccw}/>
      </button>
    </div>
    <button
      class="ghost"
      disabled={job.is_blank or job.is_finished}
      on.click={inspection.inspect()}
    >
      <Icon name={icons.check}/>"Check"
    </button>
    <button class="primary" disabled={job.is_finished} on.click={advice.ask()}>
      <Icon name={icons.lightbulb}/>"Hint"
    </button>
  </div>
}

view ToolIcon(tool: Tool) {
  match tool {
    :lay => <Icon name={icons.brick_wall}/>
    :joint => <Icon name={icons.pencil}/>
    :paint => <Icon name={icons.paintbrush}/>
    :erase => <Icon name={icons.eraser}/>
  }
}
