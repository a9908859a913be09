import ./samples

test "a mirror image counts as the same position" {
  across = samples.exercise(samples.three_in_a_row, 4)
  expect is_repeat(across, samples.exercise(samples.three_in_a_column, 4))
  expect not is_repeat(across, samples.exercise(samples.bent_three, 4))
}

test "positions differ if only their white stones do" {
  // The black stones are the same, and are their own mirror image.
  bent = samples.exercise("..TX .TTX TTTX XXXX", 4)
  shifted = samples.exercise("..TX T.TX TTTX XXXX", 4)
  expect not is_repeat(bent, shifted)
}

test "an empty pocket in the wall doesn't make a position new" {
  pocket = samples.exercise(".TX.X .TXXX .TX TTX XXX", 4)
  solid = samples.exercise(each(samples.three_in_a_column, ".TXXX .TXXX .TX TTX XXX"), 4)
  expect is_repeat(pocket, solid) and is_repeat(solid, pocket)
}

test "positions differ if only a black stone among White's does" {
  empty = samples.exercise(".X.TX OO.TX ..OXX OOOX XXXX", 2)
  filled = samples.exercise(".X.TX OO.TX X.OXX OOOX XXXX", 2)
  expect not is_repeat(empty, filled) and not is_repeat(filled, empty)
}
