import icons { Icon }
import widgets/dialog
import ../advice
import ../hand
import ../job
import ../play/strokes { Tool }
import ./controls { Bar, HistoryButtons, Tools }
import ./inspection

table label_of(tool: Tool) -> Str {
  :lay   => "Lay"
  :joint => "Joint"
  :paint => "Paint"
  :erase => "Erase"
}

action ask_to_start_over() {
  skip if running

  asked_about = copy job.house
  agrees = await dialog.confirm(
    "Start this wall over?",
    detail: "Every brick and mark on it will be taken off.",
    accept: "Clear the wall",
    decline: "Keep it",
    is_destructive: true,
  )

  // Another tab may have replaced the special order meanwhile.
  if agrees and job.house == asked_about { job.start_over() }
}

pub view Toolbar() {
  <Bar>
    <Tools tools={Tool.all} chosen={hand.tool} on.choose={hand.choose_tool(value)}>
      view label(tool) {
        <ToolIcon tool={tool}/>
        {label_of(tool)}
      }
    </Tools>
    <HistoryButtons
      can_undo={job.history.can_undo()}
      can_redo={job.history.can_redo()}
      is_blank={job.is_blank}
      on.undo={job.undo_move()}
      on.redo={job.redo_move()}
      on.start_over={ask_to_start_over()}
    />
    <button
      class="ghost"
      disabled={job.is_blank or job.is_finished}
      on.click={inspection.inspect()}
    >
      <Icon name={icons.check}/>"Check"
    </button>
    <button class="primary" disabled={job.is_finished} on.click={advice.ask()}>
      <Icon name={icons.lightbulb}/>"Hint"
    </button>
  </Bar>
}

view ToolIcon(tool: Tool) {
  match tool {
    :lay => <Icon name={icons.brick_wall}/>
    :joint => <Icon name={icons.pencil}/>
    :paint => <Icon name={icons.paintbrush}/>
    :erase => <Icon name={icons.eraser}/>
  }
}
