test "the wall shuts the room off, and has more liberties outside than White has moves" (
  seed: u32,
) {
  var rng = random.new(seed)
  Enclosure { room, wall } = enclose(edit rng)
  expect wall.groups().size == 1
  expect room.neighbors().is_within(room.plus(wall))
  expect wall.neighbors().minus(room.plus(wall)).count() >= 6
}

test "the stones are scattered only inside the wall" (seed: u32) {
  var rng = random.new(seed), same_rng = random.new(seed)
  Enclosure { room, wall } = enclose(edit same_rng)
  Corner { fight, board } = arrange(edit rng) else return
  expect fight.room == room and board.white.is_within(room) and board.black.minus(room) == wall
}
