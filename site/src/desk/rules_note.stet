// The rules, each with a small picture.
import ../scene/masonry { Joint, Masonry, Stamps, Tie }
import ../wall/puzzle { Puzzle }
import ../wall/shapes { Brick, Seam, Span }
import ../wall/sheet { Sheet, marks_for }

pub view RulesNote() {
  <article class="note rules">
    <h3>"A house has arrived by mail"</h3>
    <p>"Rebuild its front wall, using every brick on the slips exactly once."</p>
    <ul>
      <li>
        <Example puzzle={Puzzle("#A##\n####", "3")} bricks={[(0, 0, 3)]}></Example>
        <p>
          <b>"A stamp marks one brick."</b>
          " A3 is somewhere on a brick from parcel A that's 3 squares long."
        </p>
      </li>
      <li>
        <Example puzzle={Puzzle("A###\n####", "23")} bricks={[(0, 0, 2), (1, 1, 4)]}></Example>
        <p><b>"Each parcel is one patch."</b>" Its bricks have to touch along their edges."</p>
      </li>
      <li>
        <Example puzzle={Puzzle("A###\n####", "22")} bricks={[(0, 0, 2), (1, 0, 2)]}>
          <g class="forbidden">
            for row in 0..2 { <Joint seam={Seam { row, column: 2 }}/> }
            <path d="M122 22l32 32m0 -32l-32 32"/>
          </g>
        </Example>
        <p>
          <b>"No joint sits directly above another."</b>
          " The side of a window or a door isn't a joint."
        </p>
      </li>
      <li>
        <Example puzzle={Puzzle("A###\n####", "22")} bricks={[(0, 0, 2)]}>
          <Tie seam={Seam { row: 1, column: 2 }}/>
        </Example>
        <p>
          <b>"= means that no joint can go there."</b>
          " The squares on both sides are one brick. A faint = appears above and below each joint."
        </p>
      </li>
    </ul>
  </article>
}

// Each brick is given by its row, its start and its end.
view Example(puzzle: Puzzle, bricks: [(Int, Int, Int)], children: view()) {
  marks = bricks.flat_map(((row, start, end)) => {
    marks_for(puzzle.plan, Brick { span: Span { row, start, end }, parcel: 0 })
  })

  <svg viewBox="-2 -2 196 80" aria-hidden="true">
    <Masonry puzzle={puzzle} sheet={Sheet(puzzle).with_marks(marks)}/>
    <Stamps puzzle={puzzle}/>
    children()
  </svg>
}
