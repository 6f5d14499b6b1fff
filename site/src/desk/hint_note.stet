// A hint's argument, set out beside the wall.
import ../advice
import ../hints/hint { Hint }
import ../hints/wording
import ../job
import ../wall/shapes { Span }

pub view HintNote(hint: Hint) {
  <article class="note hint" aria-live="polite">
    <h3>{wording.question(hint)}</h3>
    <p>{wording.setting(hint)}</p>
    if advice.is_explained { <Argument hint={hint}/> }
    if job.sheet.marks()
        .any(mark => not hint.survey.sheet.has(mark) and not hint.deduction.marks.has(mark)) {
      <p class="caveat">
        "Some of your marks don't follow from the slips, so this hint ignores them."
      </p>
    }
    <footer>
      <button class="ghost" on.click={advice.dismiss()}>"Leave it to me"</button>
      <button
        class="primary"
        on.click={if advice.is_explained { advice.follow() } else { advice.ask() }}
      >
        if advice.is_explained { "Mark it" } else { "Show me" }
      </button>
    </footer>
  </article>
}

view Argument(hint: Hint) {
  if not hint.dismissals.is_empty() {
    <ul aria-label="Bricks that won't do">
      for index, dismissal in hint.dismissals key index {
        <li>
          <button
            class="plain dismissal"
            class.examined={advice.examined == index}
            on.pointerenter={advice.examine(index)}
            on.pointerleave={if not event.touch { advice.examine(none) }}
            on.focus={advice.examine(index)}
            on.blur={advice.examine(none)}
          >
            <Sketch hint={hint} span={dismissal.span}/>
            <span>{wording.objection(hint, dismissal)}</span>
          </button>
        </li>
      }
    </ul>
  }
  if wording.source(hint) is some(source) { <p>{source}</p> }
  <p class="conclusion">{wording.conclusion(hint)}</p>
}

// A small picture of a dismissed brick, placed by the square that the hint is about.
view Sketch(hint: Hint, span: Span) {
  ringed: Int? = if hint.deduction.question is :what_covers(square) { square.column } else { none }
  x = ringed.map(column => (span.start - column) * 12 - 6) else span.length() * -6

  <svg
    viewBox="-43 -8 86 16"
    role="img"
    aria-label="Not a {span.length()} from row {span.row + 1}, column {span.start + 1}."
  >
    <rect x={x} y="-6.5" width={span.length() * 12} height="13" rx="2"/>
    for part in 1..span.length() { <path d="M{x + part * 12} -6v12"/> }
    if ringed is not none { <circle r="3.2"/> }
  </svg>
}
