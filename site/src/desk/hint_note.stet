// A hint's argument, set out beside the wall.
import ../advice
import ../hints/hint { Hint }
import ../hints/reasons { Dismissal }
import ../hints/wording
import ../job
import ../wall/shapes { Span }

pub view HintNote(hint: Hint) {
  <article class="note hint" aria-live="polite">
    <h3>{wording.question(hint)}</h3>
    <p>{wording.setting(hint)}</p>
    if advice.is_explained { <Argument hint={hint}/> }
    if job.sheet.marks()
        .any(mark => not hint.survey.sheet.has(mark) and not hint.deduction.marks.has(mark)) {
      <p class="caveat">
        "Some of your marks don't follow from the slips, so this hint ignores them."
      </p>
    }
    <footer>
      <button class="ghost" on.click={advice.dismiss()}>"Leave it to me"</button>
      <button
        class="primary"
        on.click={if advice.is_explained { advice.follow() } else { advice.ask() }}
      >
        if advice.is_explained { "Mark it" } else { "Show me" }
      </button>
    </footer>
  </article>
}

view Argument(hint: Hint) {
  if not hint.dismissals.is_empty() {
    <ul aria-label="Bricks that won't do">
      for objection, alike in hint.dismissals.group_by(it => wording.objection(hint, it))
          key objection {
        <li>
          <span class="sketches">
            for i, dismissal in alike key i { <DismissedBrick hint={hint} dismissal={dismissal}/> }
          </span>
          <span class="objection">{objection}</span>
        </li>
      }
    </ul>
  }
  if wording.source(hint) is some(source) { <p>{source}</p> }
  <p class="conclusion">{wording.conclusion(hint)}</p>
}

// Pointing at one of these shows it on the wall.
view DismissedBrick(hint: Hint, dismissal: Dismissal) {
  <button
    class="plain dismissal"
    class.examined={advice.examined == dismissal}
    on.pointerenter={advice.examine(dismissal)}
    on.pointerleave={if not event.touch { advice.examine(none) }}
    on.focus={advice.examine(dismissal)}
    on.blur={advice.examine(none)}
  >
    <Sketch hint={hint} span={dismissal.span}/>
  </button>
}

// A small picture of a dismissed brick, with a ring on the square that the hint is about.
view Sketch(hint: Hint, span: Span) {
  width = span.length() * 14

  <svg
    width={width + 2}
    height="17"
    role="img"
    aria-label="Not a {span.length()} from row {span.row + 1}, column {span.start + 1}"
  >
    <rect x="1" y="1" width={width} height="15" rx="2"/>
    for part in 1..span.length() { <path d="M{1 + part * 14} 1v15"/> }
    if hint.deduction.question is :what_covers(square) {
      <circle cx={8 + (square.column - span.start) * 14} cy="8.5" r="3.4"/>
    }
  </svg>
}
