// What earlier versions of the page stored. All but the last kept everything under one key.
import json

// This is from before the "Built" labels. The Shed is finished and open, the Tollhouse has been
// given one brick, and an order is half-built.
const first_save_bytes: [u8] = embed "first_save.json"
pub const first_save = first_save_bytes.utf8_lossy()

// This is from before houses could be passed on. Zoë's Kiosk is built, and Kiosk 1 has had one
// hint.
const gifted_save_bytes: [u8] = embed "gifted_save.json"
pub const gifted_save = gifted_save_bytes.utf8_lossy()

// This is from just before each house had a key. The Shed was finished and started over, a Small
// order has had a hint, and the Tollhouse is open at 5 of 12.
const labeled_save_bytes: [u8] = embed "labeled_save.json"
pub const labeled_save = labeled_save_bytes.utf8_lossy()

// This has each key with its text. The Shed has had a hint, Kiosk 5 and then Kiosk 2 have arrived,
// Kiosk 2 is open and has had a hint, and the draft is 8 wide.
const keyed_save_bytes: [u8] = embed "keyed_save.json"

pub fn keyed_save() -> Map<Text, Text> { json.decode<Map<Text, Text>>(keyed_save_bytes) }
