// The house that's being rebuilt, and the marks on its wall.
import ./play/tally { tally }
import ./wall/rules { is_delivered, spans_of }
import ./wall/sheet { Sheet }
import ./works/catalog { houses }

pub live house = houses[0]
pub live puzzle = @house.puzzle
pub var sheet = Sheet(houses[0].puzzle)

pub live laid = @sheet.laid_bricks(@puzzle.plan)
pub live tallies = @puzzle.parcels().map(it => tally(@puzzle.slips[it], spans_of(@laid, it)))

pub live delivered =
  @puzzle.parcels().filter(it => is_delivered(@puzzle.slips[it], spans_of(@laid, it)))
