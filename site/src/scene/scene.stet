// The picture of a house. `children` are drawn over its wall, and under its stamps.
import ../wall/sheet { Sheet }
import ../works/catalog { House }
import ./layout { frame_of_wall }
import ./masonry { Masonry, Stamps }
import ./openings { Openings }

pub view Scene(house: House, sheet: Sheet, children: view()) {
  wall = frame_of_wall(house.puzzle.plan)

  <svg
    class="scene"
    viewBox="-24 -130 {wall.width + 48} {wall.height + 164}"
    preserveAspectRatio="xMidYMax meet"
    aria-hidden="true"
  >
    <Masonry puzzle={house.puzzle} sheet={sheet}/>
    <Openings plan={house.puzzle.plan}/>
    children()
    <Stamps puzzle={house.puzzle}/>
  </svg>
}
