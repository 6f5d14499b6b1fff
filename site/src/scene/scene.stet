// The picture of a house. `children` are drawn over its wall, and under its stamps.
import ../wall/puzzle { Plan }
import ../wall/sheet { Sheet }
import ../works/catalog { House, Roof }
import ./landscape { Landscape }
import ./layout { frame_of_wall }
import ./masonry { Masonry, Stamps }
import ./openings { Openings }
import ./roofs { Roofs, headroom }

pub view Scene(house: House, sheet: Sheet, is_finished: Bool, children: view()) {
  <Plot plan={house.puzzle.plan} roof={house.roof} is_finished={is_finished}>
    <Masonry puzzle={house.puzzle} sheet={sheet}/>
    <Openings plan={house.puzzle.plan}/>
    children()
    <Stamps puzzle={house.puzzle}/>
  </Plot>
}

// The countryside and the roof, with `children` for the wall.
pub view Plot(plan: Plan, roof: Roof, is_finished: Bool, children: view()) {
  wall = frame_of_wall(plan)

  // A small house gets more sky, so that it isn't blown up to fill the picture.
  sky = max(headroom(roof), 310 - wall.height)

  <svg
    class="scene"
    class.finished={is_finished}
    viewBox="-18 {-sky} {wall.width + 36} {sky + wall.height + 24}"
    preserveAspectRatio="xMidYMax meet"
    aria-hidden="true"
  >
    <Landscape wall={wall}/>
    <Roofs plan={plan} roof={roof}/>
    children()
  </svg>
}
