import ./model

// The room is the three points by two in the corner.
fn is_walled(picture: Str) -> Bool {
  is_secure(model.board("OOO OOO").white, model.board(picture))
}

test is_walled {
  ".O.X OOOX XXXX"        => true
  ".OXX OOOX XXXX"        => true   // Black may have stones in the room too.
  ".O.X OOO. XXXX"        => false  // There's a gap.
  ".O.X OOOX XXX."        => false  // The wall is in two parts.
  ".O.X OOOX XXXX .....O" => false  // White has a stone outside.
  ".O. OOO"               => false  // There's no wall at all.
}

test "a wall needs six liberties outside" {
  room = model.board("OO OO").white
  expect is_secure(room, model.board(".OX OOX XXX"))

  // This one has a liberty in the room as well, which doesn't count.
  expect not is_secure(model.board("OO O").white, model.board("..X .XX XX"))
}
