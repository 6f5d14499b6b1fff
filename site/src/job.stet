// The house that's being rebuilt, and the marks on its wall.
import extra/undo { History }
import ./play/faults { find_faults }
import ./play/moves { tied_off }
import ./play/tally { tally }
import ./wall/rules { is_delivered, is_rebuilt, spans_of }
import ./wall/sheet { Sheet }
import ./works/catalog { houses }

pub live house = houses[0]
pub live puzzle = @house.puzzle
pub var sheet = Sheet(houses[0].puzzle)
pub var history = History<Sheet>.new()

pub live laid = @sheet.laid_bricks(@puzzle.plan)
pub live tallies = @puzzle.parcels().map(it => tally(@puzzle.slips[it], spans_of(@laid, it)))

pub live delivered =
  @puzzle.parcels().filter(it => is_delivered(@puzzle.slips[it], spans_of(@laid, it)))

pub live is_blank = @sheet == Sheet(@puzzle)
pub live faults = find_faults(@puzzle, @sheet)
pub live is_finished = is_rebuilt(@puzzle, @laid)

pub fn mark_up(marked: Sheet) {
  if marked == @sheet { return }
  @history.record(@sheet)
  @sheet = tied_off(@puzzle, marked)
}

pub fn undo_move() { @history.undo(edit @sheet) }

pub fn redo_move() { @history.redo(edit @sheet) }

pub fn start_over() { mark_up(Sheet(@puzzle)) }
