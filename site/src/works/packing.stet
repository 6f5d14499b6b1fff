// Builds a wall at random, and takes it apart into parcels.
import random { Rng }
import ../wall/patches { is_one_patch }
import ../wall/puzzle { Plan, Puzzle, Slip }
import ../wall/rules { is_rebuilt }
import ../wall/shapes { Brick, Seam, Span, Square }
import ../wall/sheet { Sheet }

// How likely each length is, from 1 up. A wall looks best when most of its bricks are middling.
const length_weights = [1.0, 3.0, 3.0, 1.6]

pub const fullest_parcel = 5

// There are only so many colors that are easy to tell apart.
pub const most_parcels = 12

data Parcel { spans: List<Span>, stamp: Square }

pub type Packing { plan: Plan, parcels: List<Parcel> }

// `usual_size` is the number of bricks that a parcel gets if there's room. It has to be large
// enough that `most_parcels` can hold the wall.
pub fn Packing.new(plan: Plan, usual_size: Int, edit rng: Rng) -> Packing {
  loop {
    spans = lay_wall(plan, edit rng) else continue
    patches = divide(spans, usual_size, edit rng)
    if patches.size > most_parcels or patches.any(patch => patch.size == 1) { continue }
    parcels = patches.map(patch => Parcel { spans: patch, stamp: pick_stamp(patch, edit rng) })
    packing = Packing { plan, parcels }
    if not packing.allows_a_swap() { return packing }
  }
}

// Most puzzles that have two answers have a pair of bricks that could change places. That's far
// quicker to spot than it is to reason the wall out.
fn Packing.allows_a_swap(self) -> Bool {
  (puzzle, bricks) = (@puzzle(), @bricks())
  for i, first in bricks {
    j = bricks.find_where(it => it.parcel == first.parcel and it.span.left() == first.span.right())
      else continue
    moved_joint = first.span.start + bricks[j].span.length()
    var swapped = copy bricks
    swapped[i].span.end = moved_joint
    swapped[j].span.start = moved_joint
    if moved_joint != first.span.end and is_rebuilt(puzzle, swapped) { return true }
  }

  false
}

// This is none in the rare case that the joints above leave a brick nowhere to end.
fn lay_wall(plan: Plan, edit rng: Rng) -> List<Span>? {
  var sheet = Sheet(Puzzle { plan, slips: [] })
  for run in sheet.runs(plan) {
    var start = run.start
    while start < run.end {
      start = try pick_end(sheet, run, start, edit rng)
      if start < run.end { sheet.add(:joint(Seam { row: run.row, column: start })) }
    }
  }

  sheet.runs(plan)
}

fn pick_end(sheet: Sheet, run: Span, start: Int, edit rng: Rng) -> Int? {
  weights = List.filled_by(length_weights.size, index => {
    end = Seam { row: run.row, column: start + index + 1 }
    can_end =
      end.column == run.end or (end.column < run.end and sheet.joint_in_line_with(end) is none)
    leaves_a_stub = end.column == run.end - 1
    if can_end {
      length_weights[index] * (if leaves_a_stub { 0.3 } else { 1.0 })
    } else {
      0.0
    }
  })

  start + 1 + (try rng.weighted(weights))
}

fn divide(spans: [Span], usual_size: Int, edit rng: Rng) -> List<List<Span>> {
  var rest = spans.list(), patches = List<List<Span>>()
  while rest.pop() is some(first) {
    var patch: List<Span> = [first]
    while patch.size < usual_size {
      next = rng.choice(rest.filter(span => adjoins(patch, span))) else break
      rest.retain(span => span != next)
      patch.push(next)
    }

    // A parcel of one brick gives too much away, so a neighbor takes it if one has room.
    neighbor = patches.find_where(other => other.size < fullest_parcel and adjoins(other, first))
    if patch.size == 1 and neighbor is some(index) {
      patches[index].push(first)
    } else {
      patches.push(patch)
    }
  }

  patches
}

fn adjoins(patch: [Span], span: Span) -> Bool { patch.any(it => it.touches(span)) }

fn pick_stamp(spans: [Span], edit rng: Rng) -> Square {
  span = spans[rng.below(spans.size)]
  Square { row: span.row, column: span.start + rng.below(span.length()) }
}

// Makes a small change to the parcel that has this brick. That either passes the brick to a
// neighbor or moves the stamp.
pub fn Packing.vary(edit self, span: Span, edit rng: Rng) {
  from = @parcels.find_where(it => it.spans.has(span)) else panic("every brick is in a parcel")
  rest = @parcels[from].spans.filter(other => other != span)
  can_spare = rest.size >= 2 and is_one_patch(rest) and not span.covers(@parcels[from].stamp)
  neighbor = @parcels.find_where(it => {
    not it.spans.has(span) and it.spans.size < fullest_parcel and adjoins(it.spans, span)
  })

  if can_spare and neighbor is some(to) and rng.chance(0.5) {
    @parcels[to].spans.push(span)
    @parcels[from].spans = rest
  } else {
    @parcels[from].stamp = pick_stamp(@parcels[from].spans, edit rng)
  }
}

// Parcels are lettered in reading order, so that a stamp is easy to find.
fn Packing.lettered(self) -> List<Parcel> {
  @parcels.sorted_by(it => (it.stamp.row, it.stamp.column))
}

fn Parcel.slip(self) -> Slip {
  stamped = @spans.first_where(span => span.covers(@stamp)) else panic("a stamp is on a brick")

  // The lengths are sorted so that their order gives nothing away.
  others = @spans.filter(span => span != stamped).map(span => span.length()).sorted().reversed()
  Slip { stamp: @stamp, stamped: stamped.length(), others }
}

pub fn Packing.puzzle(self) -> Puzzle {
  Puzzle { plan: @plan, slips: @lettered().map(parcel => parcel.slip()) }
}

pub fn Packing.bricks(self) -> List<Brick> {
  var bricks = List<Brick>()
  for parcel, contents in @lettered() {
    for span in contents.spans { bricks.push(Brick { span, parcel }) }
  }

  bricks
}
