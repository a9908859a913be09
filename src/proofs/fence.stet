// While a black wall has a liberty, what happens on one side of it doesn't depend on the other.
part of board

// Whether a walk along the lines can only leave `region` by stepping onto `wall`.
pub spec fn is_fenced(wall: Points, region: Points) -> Bool {
  every at in 0..64 {
    if region.has(at) { not wall.has(at) } else { wall.has(at) or not region.neighbors().has(at) }
  }
}

// Whether two boards have the same stones on these points.
pub spec fn agree(region: Points, a: Board, b: Board) -> Bool {
  every at in 0..64 {
    if region.has(at) {
      a.black.has(at) == b.black.has(at) and a.white.has(at) == b.white.has(at)
    }
  }
}

pub spec fn Board.has_wall(self, wall: Points) -> Bool {
  wall.is_connected() and every at in 0..64 {
    if wall.has(at) { @black.has(at) and not @white.has(at) }
  }
}

pub spec fn Board.has_liberty_beyond(self, wall: Points, region: Points) -> Bool {
  any at in 0..64 {
    not region.has(at) and @empty().has(at) and wall.neighbors().has(at)
  }
}

proof fn wall_breathes(wall: Points, region: Points, board: Board) {
  require board.has_wall(wall) and board.has_liberty_beyond(wall, region)
  claim wall.is_within(board.breathing(:black))

  if not board.empty().neighbors().overlaps(wall) { neighbors_are_mutual(board.empty(), wall) }
  group_is_joined_whole(board.black, board.empty().neighbors(), wall)
}

// A stone's way to a liberty either stays in the region, or reaches the wall, which has one.
proof fn breath_carries_over(wall: Points, region: Points, a: Board, b: Board, color: Color) {
  require is_fenced(wall, region) and agree(region, a, b) and a.has_wall(wall)
  require wall.is_within(b.breathing(:black))
  claim every at in 0..64 {
    if region.has(at) and a.breathes(color, at) { b.breathes(color, at) }
  }

  spec beyond = region.plus(wall).complement()
  spec set = a.stones(color).among(b.breathing(color).plus(region.complement()))
  neighbors_are_mutual(region, beyond)
  prove every at in 0..64 {
    if region.has(at) and a.empty().neighbors().has(at) { b.empty().neighbors().has(at) }
  } by {
    prove not beyond.neighbors().has(at)
  }

  prove every at in 0..64 {
    if set.has(at) and not beyond.has(at) { b.breathing(color).has(at) }
  }

  prove every at in 0..64 {
    if region.has(at) and set.neighbors().has(at) { b.breathing(color).neighbors().has(at) }
  }

  nothing_else_is_joined(a.stones(color), a.empty().neighbors(), set)
}

// A stone that's played beyond a region changes nothing in it, if it leaves the wall a liberty.
pub proof fn far_side_is_untouched(
  wall: Points,
  region: Points,
  board: Board,
  color: Color,
  point: Point,
  after: Board,
) {
  require is_fenced(wall, region) and not region.has(point)
  require board.all_breathe() and board.has_wall(wall)
  require board.has_liberty_beyond(wall, Points.only(point))
  require board.play(color, :stone(point)) == after
  claim agree(region, board, after) and after.has_wall(wall)

  spec placed = board.with_stone(color, point)
  wall_breathes(wall, Points.only(point), placed)
  breath_carries_over(wall, region, board, placed, color.opponent())
}

proof fn captures_agree(wall: Points, region: Points, a: Board, b: Board, color: Color) {
  require is_fenced(wall, region) and agree(region, a, b)
  require a.has_wall(wall) and a.has_liberty_beyond(wall, region)
  require b.has_wall(wall) and b.has_liberty_beyond(wall, region)
  claim agree(region, a.without_captured(color), b.without_captured(color))
  claim b.without_captured(color).has_wall(wall)
    and b.without_captured(color).has_liberty_beyond(wall, region)
  claim a.without_captured(color).has_wall(wall)

  // A stone that breathes on either board breathes on the other.
  wall_breathes(wall, region, a)
  wall_breathes(wall, region, b)
  breath_carries_over(wall, region, a, b, color)
  breath_carries_over(wall, region, b, a, color)
}

// A stone that's played in a region does the same there, whatever lies beyond the wall.
pub proof fn near_side_plays_alike(
  wall: Points,
  region: Points,
  a: Board,
  b: Board,
  color: Color,
  point: Point,
  after: Board,
) {
  require is_fenced(wall, region) and agree(region, a, b) and region.has(point)
  require a.has_wall(wall) and a.has_liberty_beyond(wall, region)
  require b.has_wall(wall) and b.has_liberty_beyond(wall, region)
  require a.play(color, :stone(point)) == after
  claim b.play(color, :stone(point)) is some(other) and agree(region, after, other)

  spec placed = b.with_stone(color, point)
  spec other = placed.without_captured(color.opponent())
  captures_agree(wall, region, a.with_stone(color, point), placed, color.opponent())
  wall_breathes(wall, region, other)
  breath_carries_over(wall, region, after, other, color)
  prove after.breathes(color, point)
  prove other.breathes(color, point)
}
