// What the player is holding.

pub var slip: Int? = none

// Picks up a slip, or puts it down if it's already in hand.
pub fn toggle_slip(parcel: Int) {
  @slip = if @slip == parcel { none } else { parcel }
}
