import ../wall/puzzle { Plan }
import ./layout { Frame, square_height, square_width }

pub view Openings(plan: Plan) {
  for i, frame in layout.openings(plan, :window) key i { <Casement frame={frame}/> }
  for i, frame in layout.openings(plan, :door) key i { <Door frame={frame}/> }
}

view Casement(frame: Frame) {
  (width, height) = (frame.width, frame.height)
  panes = width / square_width + 1

  <g class="window" transform="translate({frame.x} {frame.y})">
    <rect class="trim" width={width} height={height}/>
    <rect class="glass" x="5" y="5" width={width - 10} height={height - 13}/>
    <path class="curtain" d="M5 5h13q-1 {height / 3} -13 {height - 18}z"/>
    <path class="curtain" d="M{width - 5} 5h-13q1 {height / 3} 13 {height - 18}z"/>
    for pane in 1..panes {
      <path class="bar" d="M{width * pane / panes} 5v{height - 13}"/>
    }
    <path class="bar" d="M5 {height / 2 - 1}h{width - 10}"/>
    <rect class="stone" y={height - 5} width={width} height="5"/>
  </g>
}

view Door(frame: Frame) {
  leaves = min(frame.width / square_width, 2)
  leaf_width = (frame.width - 8) / leaves

  <g class="door" transform="translate({frame.x} {frame.y})">
    <rect class="trim" width={frame.width} height={frame.height}/>
    for leaf in 0..leaves {
      left = 4 + leaf * leaf_width
      <rect class="leaf" x={left} y="4" width={leaf_width} height={frame.height - 4}/>
      for row in 0..(frame.height / square_height) {
        <rect
          class="panel"
          x={left + 9}
          y={11 + row * (square_height - 3)}
          width={leaf_width - 18}
          height="23"
        />
      }
      <circle
        class="knob"
        cx={if leaf == 0 { left + leaf_width - 5 } else { left + 5 }}
        cy={max(frame.height - 36, 22)}
        r="2.4"
      />
    }
    <rect class="stone" x="-5" y={frame.height} width={frame.width + 10} height="9" rx="2"/>
  </g>
}
