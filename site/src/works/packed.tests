// Runs the workshop to its end, for the other tests.
import ../wall/puzzle { Plan, Puzzle }
import ./catalog { houses }
import ./orders { OrderSize, models_per_size }
import ./workshop { Workshop }

pub fn packed_puzzle(plan: Plan, usual_size: Int, seed: Int) -> Puzzle {
  var workshop = Workshop(plan, usual_size, seed)
  for _ in 0..2000 {
    if workshop.work() is some(puzzle) { return puzzle }
  }

  panic("the workshop never finished")
}

// Gives each model that an order can have, by its id, with a puzzle that's packed on its plan.
pub fn each_packed_model() -> (Text, Puzzle) {
  size = OrderSize.all[each(0..3)]
  model = houses[size.first_model + each(0..models_per_size)]
  (model.id, packed_puzzle(model.puzzle.plan, size.parcel_size, 1))
}
