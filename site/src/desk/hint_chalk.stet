// A hint, chalked onto the wall.
import ../advice
import ../hints/hint { Hint }
import ../hints/reasons { Dismissal }
import ../scene/layout { frame_of }
import ../scene/masonry { Blank, Joint, Tie }
import ../wall/shapes { Span }

pub view HintChalk(hint: Hint) {
  <g class="chalk">
    if advice.examined is some(dismissal) {
      <Dismissed dismissal={dismissal}/>
    } else if advice.is_explained {
      <Answer hint={hint}/>
    }
    <Ring hint={hint}/>
  </g>
}

// Rings the square that the hint asks about, or else the stamp of its parcel.
view Ring(hint: Hint) {
  square = match hint.deduction.question {
    :what_covers(asked) => asked
    :where_goes(parcel, _) => hint.survey.puzzle.slips[parcel].stamp
  }

  frame = frame_of(square.span())
  radius = if hint.survey.puzzle.stamp_on(square.span()) is none { 9 } else { 22 }

  <circle class="ring" cx={frame.x + frame.width / 2} cy={frame.y + frame.height / 2} r={radius}/>
}

view Answer(hint: Hint) {
  for i, mark in hint.deduction.marks key i {
    if mark is :paint(square, parcel) { <Blank square={square} parcel={parcel}/> }
  }

  // Each outline is set in a little further, so that those that overlap can be told apart.
  for i, span in hint.places() key i { <Outline span={span} inset={3 + i % 4 * 3}/> }
  for i, mark in hint.deduction.marks key i {
    if mark is :joint(seam) { <Joint seam={seam}/> }
    if mark is :tie(seam) { <Tie seam={seam}/> }
  }
}

view Dismissed(dismissal: Dismissal) {
  <g class="dismissed">
    <Outline span={dismissal.span} inset={3}/>
    if dismissal.reason is :flawed(:stacks(end, joint)) {
      <Joint seam={end}/>
      <Joint seam={joint}/>
    }
    if dismissal.reason is :flawed(:ends_at_tie(end)) { <Tie seam={end}/> }
  </g>
}

view Outline(span: Span, inset: Int) {
  frame = frame_of(span)

  <rect
    class="place"
    x={frame.x + 3}
    y={frame.y + inset}
    width={frame.width - 6}
    height={frame.height - 2 * inset}
    rx="4"
  />
}
