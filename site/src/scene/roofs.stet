import ../wall/puzzle { Plan }
import ../wall/shapes { Span }
import ../works/catalog { Roof }
import ./layout { frame_of, square_width }

// How much sky each roof needs above the wall.
pub table headroom(roof: Roof) -> Int {
  :coping => 62
  :spire  => 112
  else    => 100
}

// The stretches of the house that have sky directly above them.
fn ledges(plan: Plan) -> List<Span> {
  var found = List<Span>()
  for row, tiles in plan.rows {
    for column, tile in tiles {
      if tile == :sky or plan.tile(row - 1, column) != :sky { continue }
      if edit found.last() is some(last) and last.row == row and last.end == column {
        last.end += 1
      } else {
        found.push(Span { row, start: column, end: column + 1 })
      }
    }
  }

  found
}

pub view Roofs(plan: Plan, roof: Roof) {
  for i, ledge in ledges(plan) key i {
    frame = frame_of(ledge)
    <g class="roof" transform="translate({frame.x} {frame.y})">
      match roof {
        :coping => <Coping width={frame.width} has_flag={i == 0}/>
        _ if ledge.row > 0 => <Wing plan={plan} ledge={ledge}/>
        :gable => <Gable width={frame.width}/>
        :tiles => <Tiles width={frame.width}/>
        :thatch => <Thatch width={frame.width}/>
        :spire => <Spire width={frame.width}/>
      }
    </g>
  }
}

view Gable(width: Int) {
  <Chimney x={width * 3 / 4} height={70}/>
  <path class="boards" d="M0 0L{width / 2} -72L{width} 0z"/>
  <circle class="vent" cx={width / 2} cy="-30" r="11"/>
  <path class="eaves" d="M-12 0L{width / 2} -75L{width + 12} 0"/>
}

view Tiles(width: Int) {
  <Chimney x={width - 76} height={74}/>
  <path class="slates" d="M-14 -4L30 -56H{width - 30}L{width + 14} -4z"/>
  <rect class="gutter" x="-16" y="-6" width={width + 32} height="6" rx="2"/>
}

view Thatch(width: Int) {
  <Chimney x={70} height={80}/>
  <path
    class="straw"
    d="M-10 0q-12 -2 -7 -12l22 -40q6 -11 22 -11H{width - 27}q16 0 22 11l22 40q5 10 -7 12z"
  />
  <path class="ridge" d="M22 -57H{width - 22}"/>
}

view Spire(width: Int) {
  middle = width / 2

  <path class="pole" d="M{middle} -78v-22"/>
  <circle class="finial" cx={middle} cy="-100" r="4"/>
  <path
    class="slates"
    d="M-10 -4Q{middle - 24} -30 {middle} -86Q{middle + 24} -30 {width + 10} -4z"
  />
  <rect class="gutter" x="-12" y="-6" width={width + 24} height="6" rx="2"/>
}

// A low roof, which runs on behind any taller part of the house.
view Wing(plan: Plan, ledge: Span) {
  width = frame_of(ledge).width
  left = if plan.is_wall(ledge.row - 1, ledge.start - 1) { -square_width } else { -12 }
  right = width + (if plan.is_wall(ledge.row - 1, ledge.end) { square_width } else { 12 })

  <path class="slates" d="M{left} -4l32 -42H{right - 32}l32 42z"/>
  <rect class="gutter" x={left - 2} y="-6" width={right - left + 4} height="6" rx="2"/>
}

view Coping(width: Int, has_flag: Bool) {
  if has_flag {
    <path class="pole" d="M{width / 2} -8v-42"/>
    <path class="flag" d="M{width / 2} -50q12 -4 20 1t20 3q-10 8 -20 8t-20 5z"/>
  }
  <rect class="gutter" x="-6" y="-10" width={width + 12} height="10" rx="2"/>
}

view Chimney(x: Int, height: Int) {
  <g transform="translate({x} {-height})">
    for puff in 0..3 {
      <circle class="smoke" cx="12" cy="-4" r="7" style.animation-delay="{puff * -1500}ms"/>
    }
    <rect class="chimney" width="24" height={height - 10}/>
    <rect class="gutter" x="-3" width="30" height="6" rx="1"/>
  </g>
}

test "a tower and the wing beside it each get a roof" {
  expect ledges(Plan("#o..\n####"))
    == [Span { row: 0, start: 0, end: 2 }, Span { row: 1, start: 2, end: 4 }]
}
