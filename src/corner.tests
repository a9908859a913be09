import ./model
import ./position
import ./wall as walls

test "the largest room leaves space for its wall in the largest position" {
  expect max_room_width < position.max_width and max_room_height < position.max_height
}

test "the wall shuts the room off, and has more liberties outside than White has moves" (
  seed: u32,
) {
  var rng = random.new(seed)
  Enclosure { room, wall } = enclose(edit rng)
  expect wall.groups().size == 1
  expect room.neighbors().is_within(room.plus(wall))
  expect wall.neighbors().minus(room.plus(wall)).count() >= 6
}

test "the stones are scattered only inside the wall" (seed: u32) {
  var rng = random.new(seed), same_rng = random.new(seed)
  Enclosure { room, wall } = enclose(edit same_rng)
  Corner { fight, board } = arrange(edit rng) else return
  expect fight.room == room and board.white.is_within(room) and board.black.minus(room) == wall
}

test "a corner is small and secure, with three to six empty points and at least two marked stones" {
  var rng = random.new(1), empty_counts = Set<Int>(), covered = Points {}
  for _ in 0..5000 {
    Corner { fight, board } = arrange(edit rng) else continue
    expect walls.is_secure(fight.room, board) and fight.group(board).count() >= 2
    empty_counts.add(board.empty().among(fight.room).count())
    covered = covered.plus(fight.room)
  }

  expect empty_counts == Set.of([3, 4, 5, 6])
  expect covered == model.board("OOOOO OOOOO OOOOO OOOOO").white
}
