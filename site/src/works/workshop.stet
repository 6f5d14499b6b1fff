// Makes puzzles that can be solved by the hints' reasoning alone, and so have just one answer.
import random { Rng }
import ../hints/deductions { reason_out }
import ../wall/puzzle { Plan, Puzzle }
import ../wall/shapes { Brick }
import ./packing { Packing }

// After this many changes that don't help, it's quicker to start from another wall.
const patience = 30

// `unsettled` has the packing's bricks that reasoning doesn't find.
data Draft { packing: Packing, unsettled: List<Brick> }

fn Draft.new(packing: Packing) -> Draft {
  puzzle = packing.puzzle()
  laid = reason_out(puzzle).laid_bricks(puzzle.plan)
  Draft { packing, unsettled: packing.bricks().filter(brick => not laid.has(brick)) }
}

pub type Workshop { plan: Plan, usual_size: Int, rng: Rng, draft: Draft, setbacks: Int = 0 }

pub fn Workshop.new(plan: Plan, usual_size: Int, seed: Int) -> Workshop {
  var rng = random.new(seed)
  draft = Draft(Packing(plan, usual_size, edit rng))
  Workshop { plan, usual_size, rng, draft }
}

// Tries one change, so that a page can draw between calls. Returns the puzzle once it's ready.
pub fn Workshop.work(edit self) -> Puzzle? {
  brick = @rng.choice(@draft.unsettled) else return @draft.packing.puzzle()
  if @setbacks >= patience {
    @draft = Draft(Packing(@plan, @usual_size, edit @rng))
    @setbacks = 0
    return none
  }

  var varied = copy @draft.packing
  varied.vary(brick.span, edit @rng)
  next = Draft(varied)
  @setbacks = if next.unsettled.size < @draft.unsettled.size { 0 } else { @setbacks + 1 }
  if next.unsettled.size <= @draft.unsettled.size { @draft = next }
  none
}
