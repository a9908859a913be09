// Why two eyes are enough. Black can fill only one eye at a time, and can never fill one for good.
part of life

// A group, and two of its eyes.
spec data EyedGroup { stones: Points, first: Points, second: Points }

// Whether an area has no white stone, and is bordered only by stones that are `alive`.
spec fn is_enclosed(board: Board, alive: Points, area: Points) -> Bool {
  every at in 0..64 {
    if area.has(at) {
      not board.white.has(at)
    } else {
      not area.neighbors().has(at) or alive.has(at)
    }
  }
}

spec fn is_sound_eye(board: Board, alive: Points, area: Points, group: Points) -> Bool {
  opaque
  is_enclosed(board, alive, area) and area.overlaps(group.neighbors()) and every at in 0..64 {
    if area.has(at) and board.empty().has(at) { group.neighbors().has(at) }
  }
}

spec fn has_two_eyes(board: Board, alive: Points, group: EyedGroup) -> Bool {
  opaque
  group.stones.is_connected()
    and group.stones.is_within(board.white)
    and not group.first.overlaps(group.second)
    and is_sound_eye(board, alive, group.first, group.stones)
    and is_sound_eye(board, alive, group.second, group.stones)
}

spec fn has_eyes_at(board: Board, alive: Points, at: Point) -> Bool {
  opaque
  any group: EyedGroup { group.stones.has(at) and has_two_eyes(board, alive, group) }
}

// Whether each of these stones is in a group with two eyes that only these stones border.
spec fn live_together(board: Board, alive: Points) -> Bool {
  opaque
  alive.is_within(board.white) and every at in 0..64 {
    if alive.has(at) { has_eyes_at(board, alive, at) }
  }
}

// Whether `next` is `board` with more black stones, and with no white ones that weren't there.
spec fn is_pressed(board: Board, next: Board) -> Bool {
  every at in 0..64 {
    (next.black.has(at) or not board.black.has(at))
      and (board.white.has(at) or not next.white.has(at))
  }
}

// Black can't have filled an eye, since the stones in it would have no liberty.
proof fn eye_has_a_liberty(board: Board, alive: Points, area: Points, group: Points) {
  require board.all_breathe() and alive.is_within(board.white)
  require is_sound_eye(board, alive, area, group)
  claim any at in 0..64 {
    area.has(at) and board.empty().has(at) and group.neighbors().has(at)
  }

  if not area.overlaps(board.empty()) {
    spec outside = board.black.minus(area)
    neighbors_are_mutual(area, outside.plus(board.empty()))
    nothing_else_is_joined(board.black, board.empty().neighbors(), outside)
    prove every at in 0..64 {
      if board.black.has(at) { outside.has(at) }
    }

    prove not area.overlaps(group.neighbors())
  }
}

// One stone leaves the group its liberty in the other eye.
proof fn group_outlasts_a_stone(
  board: Board,
  alive: Points,
  group: EyedGroup,
  point: Point,
  next: Board,
) {
  require board.all_breathe() and alive.is_within(board.white) and has_two_eyes(board, alive, group)
  require board.play(:black, :stone(point)) == next
  claim group.stones.is_within(next.white)

  eye_has_a_liberty(board, alive, group.first, group.stones)
  eye_has_a_liberty(board, alive, group.second, group.stones)

  group_with_a_liberty_stays(board, :black, point, next, group.stones)
}

proof fn eye_stays_sound(board: Board, alive: Points, area: Points, group: Points, next: Board) {
  require is_sound_eye(board, alive, area, group) and is_pressed(board, next)
  claim is_sound_eye(next, alive, area, group)
}

proof fn eyes_outlast_a_stone(board: Board, alive: Points, at: Point, point: Point, next: Board) {
  require board.all_breathe() and alive.is_within(board.white) and has_eyes_at(board, alive, at)
  require board.play(:black, :stone(point)) == next and is_pressed(board, next)
  claim has_eyes_at(next, alive, at) and next.white.has(at)

  prove every group: EyedGroup {
    if has_two_eyes(board, alive, group) {
      has_two_eyes(next, alive, group) and group.stones.is_within(next.white)
    }
  } by {
    group_outlasts_a_stone(board, alive, group, point, next)

    // The same two areas are still its eyes.
    eye_stays_sound(board, alive, group.first, group.stones, next)
    eye_stays_sound(board, alive, group.second, group.stones, next)
  }
}

proof fn all_outlast_a_stone(board: Board, alive: Points, point: Point, next: Board) {
  require board.all_breathe() and live_together(board, alive)
  require board.play(:black, :stone(point)) == next
  claim live_together(next, alive)

  prove every at in 0..64 {
    if alive.has(at) { has_eyes_at(next, alive, at) and next.white.has(at) }
  } by {
    eyes_outlast_a_stone(board, alive, at, point, next)
  }
}

// What's left when `eyes` has nothing more to drop.
proof fn kept_group_has_eyes(
  board: Board,
  alive: Points,
  areas: [Points],
  group: Points,
  at: Point,
) {
  require board.white.has_group(group) and group.has(at)
  require are_apart(areas) and every area in areas { is_enclosed(board, alive, area) }
  require areas.count(area => is_eye_of(board, area, group)) >= 2
  claim has_eyes_at(board, alive, at)

  spec found = areas.filter(area => is_eye_of(board, area, group))
  prove found.size >= 2 and are_apart(found)
  prove is_sound_eye(board, alive, found[0], group) and is_sound_eye(board, alive, found[1], group)
  prove has_two_eyes(board, alive, EyedGroup { stones: group, first: found[0], second: found[1] })
}

// Black stones that are simply added to the board don't take the eyes away either.
pub proof fn more_black_stones_are_no_harm(board: Board, target: Point, next: Board) {
  require is_alive(board, target) and is_pressed(board, next) and board.white.is_within(next.white)
  claim is_alive(next, target)

  prove every alive: Points {
    every group: EyedGroup {
      if has_two_eyes(board, alive, group) { has_two_eyes(next, alive, group) }
    }
  } by {
    // The same two areas are still its eyes.
    eye_stays_sound(board, alive, group.first, group.stones, next)
    eye_stays_sound(board, alive, group.second, group.stones, next)
  }

  prove every alive: Points {
    every at in 0..64 {
      if has_eyes_at(board, alive, at) { has_eyes_at(next, alive, at) }
    }
  }

  prove every alive: Points {
    if live_together(board, alive) { live_together(next, alive) }
  }
}
