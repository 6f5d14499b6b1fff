// A special order is one of the catalog's plans, with a wall that has been newly packed.
import json { Json }
import ../hints/deductions { reasoned_wall }
import ../hints/soundness { has_no_long_bricks, is_the_only_answer }
import ../wall/puzzle { Plan, Puzzle, Slip }
import ../wall/shapes { Brick, longest_brick }
import ./catalog { House, houses }
import ./packing { fullest_parcel, most_parcels }

// Each size takes its plan from the three houses that begin at `first_model` in the catalog.
pub table OrderSize | label: Str | first_model: Int | parcel_size: Int {
  small             | "Small"    | 1                | 3
  medium            | "Medium"   | 3                | 4
  large             | "Large"    | 6                | 4
}

pub const models_per_size = 3
pub const order_id = "special"

// `model` is the id of the house whose plan it has.
pub data Order { model: Text, slips: List<Slip> }
pub Order is Json

// A saved order could hold anything, so this is none unless hints can finish its wall.
pub fn Order.house(self) -> House? {
  claim if result is some(house) {
    house.puzzle.slips == @slips
      and any wall: List<Brick> { is_the_only_answer(wall, house.puzzle) }
  }

  claim if result is not none { @slips.size > 0 and @slips.all_distinct(slip => slip.stamp) }

  model = try houses.first_where(house => house.id == @model)
  puzzle = Puzzle { plan: model.puzzle.plan, slips: @slips }
  if not is_well_packed(puzzle) or reasoned_wall(puzzle) is none { return none }
  House {
    id: order_id,
    name: "Special Order",
    roof: model.roof,
    owner: "The Brickworks",
    thanks: "We packed this one just for you, and are relieved to hear that it was all there.",
    puzzle,
  }
}

// Whether it's safe to reason about a puzzle. A huge parcel would have too many chains to try.
pub fn is_well_packed(puzzle: Puzzle) -> Bool {
  claim if result { has_no_long_bricks(puzzle) }
  claim if result {
    puzzle.slips.size > 0 and puzzle.slips.all_distinct(slip => slip.stamp)
  }

  1 <= puzzle.slips.size <= most_parcels
    and puzzle.slips.all(slip => fits(puzzle.plan, slip))
    and Set.of(puzzle.slips.map(slip => slip.stamp)).size == puzzle.slips.size
}

fn fits(plan: Plan, slip: Slip) -> Bool {
  plan.is_wall(slip.stamp.row, slip.stamp.column)
    and slip.lengths().size <= fullest_parcel
    and slip.lengths().all(it => 1 <= it <= longest_brick)
}
