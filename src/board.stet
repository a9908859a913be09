// Stones on the board, and the rules of capture.
part proofs/fence

import ./points {
  Point, Points, group_is_joined_whole, leads, neighbors_are_mutual, nothing_else_is_joined,
  walks_carry_over,
}

pub table Color | title: Str {
  black         | "Black"
  white         | "White"
}

pub fn Color.opponent(self) -> Color {
  match self {
    :black => :white
    :white => :black
  }
}

pub type Move = stone(Point) | pass

pub data Board { black: Points, white: Points }

pub fn Board.stones(self, color: Color) -> Points {
  match color {
    :black => @black
    :white => @white
  }
}

pub fn Board.empty(self) -> Points { @black.plus(@white).complement() }

// The empty points next to these stones.
pub fn Board.liberties(self, stones: Points) -> Points { stones.neighbors().among(@empty()) }

fn Board.with_stones(self, color: Color, stones: Points) -> Board {
  match color {
    :black => Board { ..self, black: stones }
    :white => Board { ..self, white: stones }
  }
}

fn Board.with_stone(self, color: Color, point: Point) -> Board {
  @with_stones(color, @stones(color).plus(Points.only(point)))
}

// Whether `point` has a stone of this color whose group has an empty neighboring point.
pub spec fn Board.breathes(self, color: Color, point: Int) -> Bool {
  leads(@stones(color), point, @empty().neighbors())
}

fn Board.breathing(self, color: Color) -> Points { @stones(color).joined_to(@empty().neighbors()) }

// Takes off each group of this color that has no liberty.
fn Board.without_captured(self, color: Color) -> Board { @with_stones(color, @breathing(color)) }

// Whether no point has two stones, and every group has a liberty.
pub spec fn Board.all_breathe(self) -> Bool {
  every point in 0..64 {
    not (@black.has(point) and @white.has(point))
      and @black.has(point) == @breathes(:black, point)
      and @white.has(point) == @breathes(:white, point)
  }
}

pub fn Board.is_legal(self) -> Bool {
  claim result == @all_breathe()

  not @black.overlaps(@white) and @breathing(:black) == @black and @breathing(:white) == @white
}

// Returns the board after a move, or none if the point is taken or the move is suicide. Whether a
// ko may be retaken depends on the move before, so that's left to the caller (see `takes_ko`).
pub fn Board.play(self, color: Color, move: Move) -> Board? {
  claim never panics
  claim terminates
  claim if move is :pass { result == self }

  // The player gains that one stone, and the opponent keeps just the groups that still breathe.
  claim if move is :stone(point) and result is some(after) {
    every other in 0..64 {
      after.stones(color).has(other) == (other == point or @stones(color).has(other))
        and after.stones(color.opponent()).has(other)
          == @with_stone(color, point).breathes(color.opponent(), other)
    }
  }

  // A stone may go on any empty point where it breathes once its captives are gone.
  claim if move is :stone(point) {
    (result is not none)
      == (@empty().has(point)
        and @with_stone(color, point).without_captured(color.opponent()).breathes(color, point))
  }

  :stone(point) = move else return self
  if not @empty().has(point) { return none }

  after = @with_stone(color, point).without_captured(color.opponent())
  if after.breathing(color).has(point) { after } else { none }
}

// No move leaves a group of either color on the board without a liberty.
pub proof fn play_keeps_board_legal(board: Board, color: Color, move: Move) {
  require board.all_breathe()
  claim if board.play(color, move) is some(after) { after.all_breathe() }

  if move is :stone(point) and board.play(color, move) is some(after) {
    spec placed = board.with_stone(color, point)
    spec other = color.opponent()
    survivors_breathe(placed.stones(other), placed.empty(), after.stones(other), after.empty())
    friends_breathe(board.stones(color), board.empty(), point, after.stones(color), after.empty())
  }
}

// A group isn't captured while it has a liberty other than the point that's played.
pub proof fn group_with_a_liberty_stays(
  board: Board,
  color: Color,
  point: Point,
  after: Board,
  group: Points,
) {
  require board.play(color, :stone(point)) == after
  require group.is_connected() and group.is_within(board.stones(color.opponent()))
  require any at in 0..64 {
    at != point and board.empty().has(at) and group.neighbors().has(at)
  }

  claim group.is_within(after.stones(color.opponent()))

  spec empty = board.with_stone(color, point).empty()
  prove group.neighbors().overlaps(empty)
  if not empty.neighbors().overlaps(group) { neighbors_are_mutual(empty, group) }
  group_is_joined_whole(board.stones(color.opponent()), empty.neighbors(), group)
}

pub proof fn group_falls_together(board: Board, color: Color, move: Move, group: Points) {
  require group.is_connected() and group.is_within(board.white)
  claim if board.play(color, move) is some(after) and group.overlaps(after.white) {
    group.is_within(after.white)
  }

  if move is :stone(point) {
    group_is_joined_whole(board.white, board.with_stone(color, point).empty().neighbors(), group)
  }
}

// Taking off the groups that have no liberty doesn't hurt the rest.
proof fn survivors_breathe(stones: Points, empty: Points, kept: Points, new_empty: Points) {
  require every at in 0..64 { kept.has(at) == leads(stones, at, empty.neighbors()) }
  require every at in 0..64 {
    if empty.has(at) { new_empty.has(at) }
  }

  claim every at in 0..64 { kept.has(at) == leads(kept, at, new_empty.neighbors()) }

  prove every at in 0..64 { kept.has(at) == stones.joined_to(empty.neighbors()).has(at) }

  walks_carry_over(stones, empty.neighbors(), kept, new_empty.neighbors())
}

// A group that loses a liberty to a stone of its own color is joined to that stone, which breathes.
proof fn friends_breathe(
  stones: Points,
  empty: Points,
  point: Point,
  grown: Points,
  new_empty: Points,
) {
  require every at in 0..64 { stones.has(at) == leads(stones, at, empty.neighbors()) }
  require every at in 0..64 { grown.has(at) == (at == point or stones.has(at)) }
  require every at in 0..64 {
    if empty.has(at) and at != point { new_empty.has(at) }
  }

  require leads(grown, point, new_empty.neighbors())
  claim every at in 0..64 { grown.has(at) == leads(grown, at, new_empty.neighbors()) }

  walks_carry_over(stones, empty.neighbors(), grown, new_empty.neighbors())
}

// Whether the move from `before` to `after` took a ko. That's a single stone that the opponent
// could put straight back, taking the new stone in turn, and so on forever.
pub fn takes_ko(before: Board, color: Color, after: Board) -> Bool {
  claim never panics
  claim terminates

  captured = before.stones(color.opponent()).minus(after.stones(color.opponent()))
  point = captured.first() else return false
  after.play(color.opponent(), :stone(point)) == before
}
