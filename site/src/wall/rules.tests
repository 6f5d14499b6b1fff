import ./samples { bricks_in, span }

fn accepts(plan: Str, slips: Str, wall: Str) -> Bool {
  is_rebuilt(Puzzle(plan, slips), bricks_in(wall))
}

test "a wall that keeps every rule is accepted" {
  expect accepts("A###\n###B", "23 12", "AaBb\nAaaB")
}

test "a joint can't sit directly above another" {
  expect not accepts("A###\n###B", "22 22", "AaBb\nAaBb")
}

test "joints may line up if there's a row between them" {
  expect accepts("A###\n####\n###B", "224 22", "AaAa\nAaaa\nBbBb")
}

test "the side of a window isn't a joint" { expect accepts("A###\n##oB", "22 12", "AaBb\nAa.B") }

test "every listed brick is used exactly once" {
  expect not accepts("A###\n###B", "233 12", "AaBb\nAaaB")
  expect not accepts("A###\n###B", "2 12", "AaBb\nAaaB")
  expect not accepts("A###\n###B", "22 13", "AaBb\nAaaB")
}

test "the stamped brick has its slip's length and parcel" {
  expect not accepts("A###\n###B", "32 12", "AaBb\nAaaB")
  expect not accepts("##A#\n###B", "23 12", "AaBb\nAaaB")
}

test "a parcel can't be in two pieces" {
  expect not accepts("A###\nB###\n####", "44 4", "Aaaa\nBbbb\nAaaa")
}

test "bricks that meet only at a corner aren't one patch" {
  expect not accepts("A#oo\noo##", "22", "Aa..\n..Aa")
  expect accepts("A#oo\no##o", "22", "Aa..\n.Aa.")
}

test "bricks fill the wall, keep out of the windows and don't overlap" {
  expect not accepts("A##", "2", "Aa.")
  expect not accepts("A#o", "3", "Aaa")
  overlapping = bricks_in("Aa.") + bricks_in(".Bb")
  expect not is_rebuilt(Puzzle("A#B", "2 2"), overlapping)
}

test "a brick from no parcel is refused" { expect not accepts("A##", "2", "AaB") }
