import random
import ../hints/deductions { reason_out }
import ../wall/puzzle { Plan }
import ../wall/rules { has_joint }
import ../wall/samples { bricks_in, seam, sheet_with, span, square }
import ../wall/sheet { Mark, marks_for }
import ../works/catalog { houses }
import ../works/packing { Packing, fullest_parcel }

const sample = Puzzle("A#####\n##o##B", "224 3")

fn after(moves: [Move]) -> Sheet {
  var sheet = Sheet(sample)
  for move in moves { make_move(sample, edit sheet, move) }

  sheet
}

test "a brick on a stamp takes the stamp's color, whichever slip is in hand" {
  expect after([:lay(span(0, 0, 2), 1)]) == sheet_with(sample, "Aa")
}

test "a brick laid over another replaces all of it" {
  expect after([:lay(span(0, 2, 5), 0), :lay(span(0, 4, 6), 1)]) == sheet_with(sample, "....Bb")
}

test "erasing a brick leaves its neighbor whole" {
  moves: List<Move> = [:lay(span(0, 0, 2), 0), :lay(span(0, 2, 4), 0), :erase(square(0, 3))]
  expect after(moves) == sheet_with(sample, "Aa")
}

test "erasing a brick frees the lone squares that it shut in" {
  expect after([:lay(span(0, 1, 5), 0), :erase(square(0, 3))]) == Sheet(sample)
}

test "a joint that closes a stamp's run at the right length lays its brick" {
  expect after([:draw(seam(0, 2), :joint)]) == sheet_with(sample, "Aa")
  expect after([:draw(seam(0, 3), :joint)]).laid_bricks(sample.plan).is_empty()
}

test "painting a whole run lays it only if the slip has that length to spare" {
  expect after([:paint(square(1, 0), 0), :paint(square(1, 1), 0)]) == sheet_with(sample, "\nAa")
  expect after([:paint(square(1, 0), 1), :paint(square(1, 1), 1)]).line(seam(1, 1)) == :open
}

test "a painted run isn't laid as a 2 while it could be two 1s" {
  folly = houses[11].puzzle
  var sheet = Sheet(folly)
  for column in [3, 5] { make_move(folly, edit sheet, :draw(seam(2, column), :joint)) }
  for column in [3, 4] { make_move(folly, edit sheet, :paint(square(2, column), 3)) }

  expect reason_out(folly).line(seam(2, 4)) == :joint
  expect sheet.line(seam(2, 4)) == :open
}

test "a painted run is laid once the shorter bricks are used up, or couldn't meet inside it" {
  puzzle = Puzzle("##o#\n###A", "3211")
  painting: List<Move> = [:paint(square(0, 0), 0), :paint(square(0, 1), 0)]
  (moves, line) = each(
    (painting, Line.open),
    (painting + [Move.paint(square(0, 3), 0)], Line.tie),
    ([Move.draw(seam(1, 1), :joint)] + painting, Line.tie),
  )
  var sheet = Sheet(puzzle)
  for move in moves { make_move(puzzle, edit sheet, move) }

  expect sheet.line(seam(0, 1)) == line
}

test "paint spreads along a brick" {
  painted = after([:lay(span(0, 2, 6), none), :paint(square(0, 3), 0)])
  expect painted.laid_bricks(sample.plan) == bricks_in("..Aaaa")
}

test "no moves mark a gap or repaint a stamp" (steps: List<(u8, u8, Line, Bool)>) {
  spans = [1, 2, 3, 4].flat_map(n => Sheet(sample).runs(sample.plan).flat_map(run => run.parts(n)))
  sheet = after(steps.map(((kind, place, line, has_slip)) => {
    chosen = spans[Int(place) % spans.size]
    parcel: Int? = if has_slip { Int(place) % 2 } else { none }
    match kind % 4 {
      0 => Move.lay(chosen, parcel)
      1 => Move.erase(chosen.left().after())
      2 => Move.draw(chosen.right(), line)
      else => Move.paint(chosen.left().after(), parcel)
    }
  }))

  expect sheet.paint(square(0, 0)) == 0 and sheet.paint(square(1, 5)) == 1
  expect sheet.paint(square(1, 2)) is none
  expect [seam(0, 0), seam(1, 0), seam(1, 2), seam(1, 3)].all(it => sheet.line(it) == :open)
}

fn move_for(mark: Mark) -> Move {
  match mark {
    :joint(at) => :draw(at, :joint)
    :tie(at) => :draw(at, :tie)
    :paint(at, parcel) => :paint(at, parcel)
  }
}

// Long rows and full parcels put many of a parcel's bricks end to end.
const long_wall = Plan("############\n##o######o##\n############")

test "right moves make only right marks, and lay each parcel that they cover" (seed: u32) {
  var rng = random.new(seed)
  packing = Packing(long_wall, fullest_parcel, edit rng)
  (puzzle, wall) = (packing.puzzle(), packing.bricks())
  truth = wall.flat_map(brick => marks_for(long_wall, brick))
  var sheet = Sheet(puzzle)
  for parcel in rng.sample(puzzle.parcels(), puzzle.slips.size) {
    bricks = wall.filter(brick => brick.parcel == parcel)
    var marks = bricks.flat_map(brick => marks_for(long_wall, brick))
    rng.shuffle(edit marks)

    // A player often knows a patch's shape before the joints inside it.
    if rng.chance(0.7) {
      marks.sort_by(mark => mark is :joint(at) and has_joint(bricks, at))
    }

    for mark in marks {
      // Ties are optional, so most are left out.
      if mark is :tie(_) and rng.chance(0.8) { continue }
      make_move(puzzle, edit sheet, move_for(mark))
      expect sheet.has(mark)
      expect sheet.marks().filter(made => not truth.has(made)) == []
    }

    expect bricks.all(brick => sheet.laid_bricks(long_wall).has(brick))
  }
}

test "a wall that lacks only a tie is finished off" {
  puzzle = Puzzle("A###\n###B", "23 12")
  var sheet = sheet_with(puzzle, "AaBb\nAaaB")
  sheet.set_line(seam(1, 1), :open)
  expect tied_off(puzzle, sheet) == sheet_with(puzzle, "AaBb\nAaaB")
}
