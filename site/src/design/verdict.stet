// Where a draft stands: what's plainly wrong with it, or else whether hints can finish it.
import ../hints/deductions { reason_out }
import ../hints/soundness { is_the_only_answer, solves }
import ../hints/wording { listed }
import ../wall/patches { is_one_patch }
import ../wall/puzzle { Puzzle, letter }
import ../wall/rules { is_rebuilt }
import ../wall/shapes { Brick, Seam, Span }
import ../works/packing { fullest_parcel }
import ./draft { Draft }

// The places and the parcels that are plainly at fault.
pub data PlainFaults {
  has_no_wall: Bool = false,
  bare: List<Span> = [],
  uncolored: List<Span> = [],
  stacked: List<Seam> = [],
  split: List<Int> = [],
  overfull: List<Int> = [],
  unstamped: List<Int> = [],
}

// `unclear` has the bricks that hints can't lay.
pub type Verdict = faulty(PlainFaults) | unclear(List<Span>) | ready

pub fn judge(draft: Draft) -> Verdict {
  claim if result == :ready { is_the_only_answer(draft.wall(), draft.puzzle()) }

  faults = plain_faults(draft)
  if faults != PlainFaults {} { return :faulty(faults) }
  (puzzle, wall) = (draft.puzzle(), draft.wall())
  if not is_rebuilt(puzzle, wall) { panic("a draft with no plain fault keeps the rules") }
  unlaid = beyond_hints(puzzle, wall)
  if unlaid.is_empty() { :ready } else { :unclear(unlaid.map(brick => brick.span)) }
}

// The bricks of an answer that reasoning from a bare wall doesn't lay.
fn beyond_hints(puzzle: Puzzle, wall: [Brick]) -> List<Brick> {
  claim if result.is_empty() and solves(wall, puzzle) { is_the_only_answer(wall, puzzle) }

  sheet = reason_out(puzzle)
  laid = sheet.laid_bricks(puzzle.plan)
  unlaid = wall.filter(brick => not laid.has(brick))
  prove every other: List<Brick> {
    if unlaid.is_empty() and solves(wall, puzzle) and solves(other, puzzle) {
      every brick: Brick { other.has(brick) == wall.has(brick) }
    }
  } by {
    soundness.finished_sheet_has_one_wall(puzzle, sheet, wall, other)
  }

  unlaid
}

fn plain_faults(draft: Draft) -> PlainFaults {
  (bare, parcels) = (draft.bare_squares(), draft.parcels())
  PlainFaults {
    has_no_wall: bare.is_empty() and draft.pieces.is_empty(),
    bare: bare.map(square => square.span()),
    uncolored: draft.spans_of(none),
    stacked: stacked_joints(draft),
    split: parcels.filter(parcel => not is_one_patch(draft.spans_of(parcel))),
    overfull: parcels.filter(parcel => draft.spans_of(parcel).size > fullest_parcel),
    unstamped: parcels.filter(parcel => not draft.stamps.has(parcel)),
  }
}

// The end of a brick isn't a joint until another brick is laid against it.
fn stacked_joints(draft: Draft) -> List<Seam> {
  starts = draft.pieces.map(piece => piece.span.left())
  joints = draft.pieces.map(piece => piece.span.right()).filter(end => starts.has(end))
  joints.filter(joint => {
    joints.any(other => other.column == joint.column and (other.row - joint.row).abs() == 1)
  })
}

// A sentence for each kind of fault.
pub fn PlainFaults.in_words(self) -> List<Text> {
  var lines = List<Text>()
  if @has_no_wall { lines.push("There's no wall left to lay a brick on.") }
  if not @bare.is_empty() {
    lines.push("{@bare.size.with_noun("square is", "squares are")} bare.")
  }

  if not @uncolored.is_empty() {
    lines.push("{@uncolored.size.with_noun("brick is", "bricks are")} uncolored.")
  }

  if not @stacked.is_empty() { lines.push("A joint is stacked directly above another.") }
  for (parcels, fault) in [
    (@split, "split. A parcel has to be one patch"),
    (@overfull, "overfull. A parcel holds {fullest_parcel} bricks at most"),
    (@unstamped, "unstamped"),
  ] {
    names = parcels.map(letter)
    if names.size == 1 { lines.push("Parcel {names[0]} is {fault}.") }
    if names.size > 1 { lines.push("Parcels {listed(names, "and")} are {fault}.") }
  }

  lines
}
