// A special order is one of the catalog's plans, with a wall that has been newly packed.
import json { Json }
import ../wall/puzzle { Plan, Puzzle, Slip }
import ../wall/shapes { longest_brick }
import ./catalog { House, houses }
import ./packing { most_parcels }

// Each size takes its plan from the three houses that begin at `first_model` in the catalog.
pub table OrderSize | label: Str | first_model: Int | parcel_size: Int {
  small             | "Small"    | 1                | 3
  medium            | "Medium"   | 3                | 4
  large             | "Large"    | 6                | 4
}

pub const models_per_size = 3
pub const order_id = "special"

// `model` is the id of the house whose plan it has.
pub data Order { model: Text, slips: List<Slip> }
pub Order is Json

// This is none for a saved order that doesn't fit its plan.
pub fn Order.house(self) -> House? {
  model = try houses.first_where(house => house.id == @model)
  plan = model.puzzle.plan
  if @slips.size > most_parcels or not @slips.all(slip => fits(plan, slip)) { return none }
  House {
    id: order_id,
    name: "Special Order",
    roof: model.roof,
    owner: "The Brickworks",
    thanks: "We packed this one just for you, and are relieved to hear that it was all there.",
    puzzle: Puzzle { plan, slips: @slips },
  }
}

fn fits(plan: Plan, slip: Slip) -> Bool {
  plan.is_wall(slip.stamp.row, slip.stamp.column)
    and slip.lengths().all(it => 1 <= it <= longest_brick)
}

test "an order is refused if its stamps are off its plan" {
  expect Order { model: "shed", slips: houses[0].puzzle.slips }.house() is not none
  expect Order { model: "shed", slips: houses[11].puzzle.slips }.house() is none
}
