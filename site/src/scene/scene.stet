// The picture of a house. `children` are drawn over its wall, and under its stamps.
import ../wall/sheet { Sheet }
import ../works/catalog { House }
import ./landscape { Landscape }
import ./layout { frame_of_wall }
import ./masonry { Masonry, Stamps }
import ./openings { Openings }
import ./roofs { Roofs, headroom }

pub view Scene(house: House, sheet: Sheet, is_finished: Bool, children: view()) {
  wall = frame_of_wall(house.puzzle.plan)

  // A small house gets more sky, so that it isn't blown up to fill the picture.
  sky = max(headroom(house.roof), 310 - wall.height)

  <svg
    class="scene"
    class.finished={is_finished}
    viewBox="-18 {-sky} {wall.width + 36} {sky + wall.height + 24}"
    preserveAspectRatio="xMidYMax meet"
    aria-hidden="true"
  >
    <Landscape wall={wall}/>
    <Roofs plan={house.puzzle.plan} roof={house.roof}/>
    <Masonry puzzle={house.puzzle} sheet={sheet}/>
    <Openings plan={house.puzzle.plan}/>
    children()
    <Stamps puzzle={house.puzzle}/>
  </svg>
}
