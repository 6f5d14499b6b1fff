// The losses that the player is to be told of, and where.
import ./drafting
import ./job
import ./saving/losses { Loss, lost_sheet }
import ./works/orders { order_id }

// This is the only one that's dismissed. The others last until what was lost is replaced.
pub live of_save = job.store.loss

pub fn dismiss() { job.store.dismiss_loss() }

live of_wall: Loss? = match job.store.saved.sheets.get(job.house.id) {
  some(saved) if saved == lost_sheet => :unreadable_wall
  some(saved) if saved != job.sheet => :misfit_wall
  else => none
}

pub live of_order: Loss? = if job.store.saved.order is not none and job.ordered is none {
  :order
} else {
  none
}

live of_open_order = if job.open_id == order_id { @of_order } else { none }

// The friends' houses that have left a trace in the save, but can't be opened.
pub live gift_ids =
  job.store.saved.friends_ids().filter(id => not job.from_friends.any(it => it.id == id))

live of_gifts: Loss? = match @gift_ids.size {
  0 => none
  1 => :one_gift
  else => :several_gifts
}

// These say why the player isn't looking at the work that they left.
pub live at_wall = [@of_gifts, @of_open_order, @of_wall].filter_map(it => it)
pub live at_board = [@of_gifts, drafting.loss].filter_map(it => it)
