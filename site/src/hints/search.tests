// A plain search for every wall that answers a puzzle. It shares no code with the hints, so that
// it can check them.
import ../wall/puzzle { Plan, Puzzle, Slip }
import ../wall/rules { is_rebuilt }
import ../wall/shapes { Brick, Span }

pub fn all_walls(puzzle: Puzzle) -> List<List<Brick>> {
  choices = List.filled_by(puzzle.slips.size, parcel => patches_for(puzzle, parcel))
  combine(puzzle.plan, [], choices).filter(wall => is_rebuilt(puzzle, wall))
}

fn spans_of_length(plan: Plan, length: Int) -> List<Span> {
  var spans = List<Span>()
  for row in 0..plan.height() {
    for start in 0..plan.width() { spans.push(Span { row, start, end: start + length }) }
  }

  spans.filter(span => plan.has_room_for(span))
}

fn clash(plan: Plan, a: Span, b: Span) -> Bool {
  if (a.row - b.row).abs() != 1 { return a.overlaps(b) }
  [a.left(), a.right()].any(end => {
    [b.left(), b.right()].any(
      other => end.column == other.column and plan.is_inner(end) and plan.is_inner(other)
    )
  })
}

// Every way to lay one parcel's bricks that keeps off the other stamps.
fn patches_for(puzzle: Puzzle, parcel: Int) -> List<List<Brick>> {
  slip = puzzle.slips[parcel]
  places = List.filled_by(5, length => {
    spans_of_length(puzzle.plan, length)
      .filter(span => puzzle.slips.all(it => it == slip or not span.covers(it.stamp)))
  })

  var patches =
    places[slip.stamped].filter(span => span.covers(slip.stamp)).map(span => [span].list())
  for _ in slip.others {
    var grown = Set<List<Span>>()
    for patch in patches {
      for span in additions(puzzle.plan, slip, places, patch) {
        grown.add((patch + [span]).sorted_by(it => (it.row, it.start)))
      }
    }

    patches = grown.keys()
  }

  patches.map(patch => patch.map(span => Brick { span, parcel }))
}

fn additions(plan: Plan, slip: Slip, places: [List<Span>], patch: [Span]) -> List<Span> {
  listed = slip.lengths()
  [1, 2, 3, 4]
    .filter(length => patch.count(it => it.length() == length) < listed.count(it => it == length))
    .flat_map(length => places[length].filter(span => patch.any(it => it.touches(span))))
    .filter(span => not patch.any(it => clash(plan, it, span)))
}

fn combine(plan: Plan, chosen: [Brick], choices: [List<List<Brick>>]) -> List<List<Brick>> {
  sorted = choices.sorted_by(patches => patches.size)
  fewest = sorted.first() else return [chosen.list()]
  fewest.flat_map(patch => {
    rest = sorted[1..].map(patches => patches.filter(other => can_share(plan, patch, other)))
    combine(plan, chosen + patch, rest)
  })
}

fn can_share(plan: Plan, patch: [Brick], other: [Brick]) -> Bool {
  not patch.any(a => other.any(b => clash(plan, a.span, b.span)))
}

test "the search finds no wall, one wall or both" {
  expect all_walls(Puzzle("A###\n###B", "22 22")).size == 0
  expect all_walls(Puzzle("A###\n###B", "23 12")).size == 1
  expect all_walls(Puzzle("A##\n###", "312")).size == 2
}
