import ../wall/rules { is_rebuilt }

test "a packed wall keeps the rules of its own puzzle" (seed: u16, extra: u8) {
  var rng = random.new(seed)
  var packing = Packing(Plan("..####..\n#oo##oo#\n########\n###==###"), 2 + extra % 4, edit rng)
  for _ in 0..10 {
    bricks = packing.bricks()
    expect is_rebuilt(packing.puzzle(), bricks)
    packing.vary(bricks[rng.below(bricks.size)].span, edit rng)
  }
}
