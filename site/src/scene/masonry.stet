// The wall itself: its grid, and the marks that have been made on it.
import ../design/draft { Draft }
import ../wall/puzzle { Plan, Puzzle, Slip, letter }
import ../wall/shapes { Seam, Span, Square }
import ../wall/sheet { Sheet }
import ./layout { frame_of, frame_of_wall, square_height, square_width }
import ./stamp { Stamp }

pub view Masonry(puzzle: Puzzle, sheet: Sheet) {
  runs = sheet.runs(puzzle.plan)

  <path class="outline" d={runs.map(run => frame_of(run).path()).join("")}/>
  <g>
    for run in runs key (run.row, run.start, run.end) {
      if sheet.is_tied(run) {
        <LaidBrick
          span={run}
          parcel={sheet.owner(run)}
          is_stamped={puzzle.stamp_on(run) is not none}
        />
      } else {
        <OpenRun run={run} sheet={sheet}/>
      }
    }
  </g>
  <g class="joints">
    for seam in sheet.seams_with(:joint) key (seam.row, seam.column) { <Joint seam={seam}/> }
  </g>
}

pub view Stamps(puzzle: Puzzle) {
  for parcel, slip in puzzle.slips key parcel { <PlacedStamp parcel={parcel} slip={slip}/> }
}

// Unlike a sheet, a draft can tell a bare square from an uncolored 1.
pub view DraftMasonry(draft: Draft) {
  <path class="outline" d={frame_of_wall(draft.facade.plan()).path()}/>
  for square in draft.bare_squares() key (square.row, square.column) {
    <Blank square={square} parcel={none}/>
  }
  for piece in draft.pieces key (piece.span.row, piece.span.start, piece.span.end) {
    <LaidBrick
      span={piece.span}
      parcel={piece.parcel}
      is_stamped={draft.stamps.any((_, stamp) => piece.span.covers(stamp))}
    />
  }
}

pub view DraftStamps(draft: Draft) {
  for parcel in draft.parcels() {
    if draft.slip(parcel) is some(slip) { <PlacedStamp parcel={parcel} slip={slip}/> }
  }
}

view PlacedStamp(parcel: Int, slip: Slip) {
  frame = frame_of(slip.stamp.span())

  <g transform="translate({frame.x + frame.width / 2} {frame.y + frame.height / 2})">
    <Stamp parcel={parcel} length={slip.stamped}/>
  </g>
}

view LaidBrick(span: Span, parcel: Int?, is_stamped: Bool) {
  frame = frame_of(span)

  <g transform="translate({frame.x} {frame.y})" class="brick" data-parcel={parcel.map(letter)}>
    <rect class="mortar" width={frame.width} height={frame.height}/>
    <g class="body">
      <rect class="clay" x="2" y="2" width={frame.width - 4} height={frame.height - 4} rx="3"/>
      <path class="glint" d="M6 4.5h{frame.width - 12}"/>
      <path class="shade" d="M5 {frame.height - 4}h{frame.width - 10}"/>
      <path class="specks" d={specks(span)}/>
      if parcel is some(owner) and not is_stamped {
        <text x={frame.width / 2} y="24">{letter(owner)}</text>
      }
    </g>
  </g>
}

// Scatters a few pits over a brick, differently for each place on the wall.
fn specks(span: Span) -> Text {
  List
    .filled_by(span.length() * 4, i => {
      noise = (i + 3) * (span.row * 31 + span.start * 17 + i * 7 + 11)
      "M{5 + i * 11 + noise % 5} {9 + noise % 21}h{noise % 3}"
    })
    .join("")
}

view OpenRun(run: Span, sheet: Sheet) {
  for square in run.squares() key square.column {
    <Blank square={square} parcel={sheet.paint(square)}/>
  }
  for seam in run.inner_seams() key seam.column {
    if sheet.line(seam) == :tie {
      <Tie seam={seam}/>
    } else if sheet.joint_in_line_with(seam) is not none {
      <Tie seam={seam} is_implied={true}/>
    }
  }
}

pub view Blank(square: Square, parcel: Int?) {
  frame = frame_of(square.span())

  <rect
    class="blank"
    data-parcel={parcel.map(letter)}
    x={frame.x}
    y={frame.y}
    width={frame.width}
    height={frame.height}
  />
}

pub view Joint(seam: Seam) {
  <path
    class="joint"
    d="M{seam.column * square_width} {seam.row * square_height + 3}v{square_height - 6}"
  />
}

pub view Tie(seam: Seam, is_implied: Bool = false) {
  (x, y) = (seam.column * square_width, seam.row * square_height + square_height / 2)

  <path class={if is_implied { "implied-tie" } else { "tie" }} d="M{x - 6} {y - 3}h12m-12 6h12"/>
}
