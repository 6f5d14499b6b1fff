import ./samples { span }

test "no bricks, or one, are one patch" {
  expect is_one_patch([]) and is_one_patch([span(0, 0, 1)])
}

test "a patch may be joined up by a brick that's listed later" {
  expect is_one_patch([span(0, 0, 1), span(0, 3, 4), span(1, 0, 4)])
}

test "two pairs aren't one patch, though each brick touches another" {
  expect not is_one_patch([span(0, 0, 1), span(1, 0, 1), span(2, 1, 2), span(2, 2, 3)])
}
