// Makes puzzles that can be solved by the hints' reasoning alone, and so have just one answer.
import random { Rng }
import ../hints/deductions { reason_out }
import ../wall/puzzle { Plan, Puzzle }
import ../wall/shapes { Brick }
import ./packing { Packing }

// After this many changes that don't help, it's quicker to start from another wall.
const patience = 30

// `unsettled` has the packing's bricks that reasoning doesn't find.
data Attempt { packing: Packing, unsettled: List<Brick> }

fn Attempt.new(packing: Packing) -> Attempt {
  puzzle = packing.puzzle()
  laid = reason_out(puzzle).laid_bricks(puzzle.plan)
  Attempt { packing, unsettled: packing.bricks().filter(brick => not laid.has(brick)) }
}

pub type Workshop { plan: Plan, usual_size: Int, rng: Rng, attempt: Attempt, setbacks: Int = 0 }

pub fn Workshop.new(plan: Plan, usual_size: Int, seed: Int) -> Workshop {
  var rng = random.new(seed)
  attempt = Attempt(Packing(plan, usual_size, edit rng))
  Workshop { plan, usual_size, rng, attempt }
}

// Tries one change, so that a page can draw between calls. Returns the puzzle once it's ready.
pub fn Workshop.work(edit self) -> Puzzle? {
  brick = @rng.choice(@attempt.unsettled) else return @attempt.packing.puzzle()
  if @setbacks >= patience {
    @attempt = Attempt(Packing(@plan, @usual_size, edit @rng))
    @setbacks = 0
    return none
  }

  var varied = copy @attempt.packing
  varied.vary(brick.span, edit @rng)
  next = Attempt(varied)
  @setbacks = if next.unsettled.size < @attempt.unsettled.size { 0 } else { @setbacks + 1 }
  if next.unsettled.size <= @attempt.unsettled.size { @attempt = next }
  none
}
