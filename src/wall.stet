// The black wall around a room, and why it can't be captured.
import ./board {
  Board, Color, Move, agree, far_side_is_untouched, is_fenced, play_keeps_board_legal,
}
import ./points {
  Point, Points, counts_differ_by_one, counts_grow, neighbors_are_mutual,
  connected_points_are_one_group, joined_group_is_whole, same_points_are_equal,
}
import ./search { is_in_room }

// A wall has this many liberties outside, which is more than either side has moves to fill.
pub const min_liberties = 6

// Whether `wall` is one black group that shuts the room off, with this many liberties outside it.
pub spec fn stands(wall: Points, room: Points, board: Board, liberty_count: Int) -> Bool {
  opaque
  is_fenced(wall, room)
    and board.all_breathe()
    and board.has_wall(wall)
    and board.liberties(wall).minus(room).count() >= liberty_count
}

// Whether the black stones outside the room make a wall, with every white stone inside it.
pub fn is_secure(room: Points, board: Board) -> Bool {
  claim if result and board.all_breathe() {
    board.white.is_within(room) and stands(board.black.minus(room), room, board, min_liberties)
  }

  wall = board.black.minus(room)
  [group] = wall.groups() else return false
  proof same_points_are_equal(group, wall)
  prove group == wall
  prove if board.all_breathe() { board.has_wall(wall) }
  prove if room.neighbors().is_within(room.plus(group)) { is_fenced(wall, room) }
  board.white.is_within(room)
    and room.neighbors().is_within(room.plus(group))
    and board.liberties(group).minus(room).count() >= min_liberties
}

// The empty points that are joined to the rest of the board, whose far corner is always empty.
pub fn outside_of(board: Board) -> Points { board.empty().joined_to(Points.only(63)) }

// All that's neither outside, nor in a black group that touches the outside.
pub fn room_in(board: Board) -> Points {
  outside = outside_of(board)
  outside.plus(board.black.joined_to(outside.neighbors())).complement()
}

// Whether `group` is a black one with six liberties outside, and has every stone that touches it.
pub spec fn is_safe_wall(board: Board, group: Points) -> Bool {
  outside = outside_of(board)
  board.black.has_group(group)
    and outside.neighbors().minus(board.empty()).is_within(group)
    and group.neighbors().among(outside).count() >= 6
}

pub proof fn safe_wall_is_found(board: Board, group: Points) {
  require board.all_breathe()
  claim if is_safe_wall(board, group) { is_secure(room_in(board), board) }

  if not is_safe_wall(board, group) { return }
  spec (outside, room) = (outside_of(board), room_in(board))
  prove group.neighbors().overlaps(outside)
  if not outside.neighbors().overlaps(group) { neighbors_are_mutual(outside, group) }
  joined_group_is_whole(board.black, outside.neighbors(), group)
  prove room == outside.plus(group).complement()
  same_points_are_equal(board.black.minus(room), group)
  prove board.black.minus(room) == group
  connected_points_are_one_group(board.black.minus(room))
  prove outside.neighbors().among(board.empty()).is_within(outside)
  prove every at in 0..64 {
    if outside.neighbors().has(at) { outside.has(at) or group.has(at) }
  }

  neighbors_are_mutual(outside, room)
  prove board.white.is_within(room) and room.neighbors().is_within(room.plus(group))
  counts_grow(group.neighbors().among(outside), board.liberties(group).minus(room))
}

// The most liberties that a move can take from the wall outside.
pub spec fn cost(room: Points, move: Move) -> Int {
  if is_in_room(room, move) { 0 } else { 1 }
}

// Whether the wall is whole after any `moves` moves by either side, in any order, of which at most
// `outside` are stones outside the room.
pub spec fn outlasts(wall: Points, room: Points, board: Board, moves: Int, outside: Int) -> Bool {
  if not wall.is_within(board.black) { return false }
  moves <= 0 or every color: Color {
    every move: Move {
      if cost(room, move) <= outside and board.play(color, move) is some(after) {
        outlasts(wall, room, after, moves - 1, outside - cost(room, move))
      }
    }
  }
}

pub proof fn wall_outlasts_its_liberties(
  wall: Points,
  room: Points,
  board: Board,
  moves: Int,
  outside: Int,
) {
  require outside >= 0 and stands(wall, room, board, outside + 1)
  claim outlasts(wall, room, board, moves, outside)
  decreases max(moves, 0)

  if moves > 0 {
    prove every color: Color {
      every move: Move {
        if cost(room, move) <= outside and board.play(color, move) is some(after) {
          outlasts(wall, room, after, moves - 1, outside - cost(room, move))
        }
      }
    } by {
      if board.play(color, move) is some(next) {
        if is_in_room(room, move) {
          inside_move_stays_inside(wall, room, board, color, move, next, outside + 1)
        } else {
          outside_move_stays_outside(wall, room, board, color, move, next, outside + 1)
        }

        wall_outlasts_its_liberties(wall, room, next, moves - 1, outside - cost(room, move))
      }
    }
  }
}

pub proof fn wall_has_a_liberty(wall: Points, room: Points, board: Board, count: Int) {
  require count >= 1 and stands(wall, room, board, count)
  claim is_fenced(wall, room) and board.has_wall(wall) and board.has_liberty_beyond(wall, room)

  spec liberties = board.liberties(wall).minus(room)
  prove liberties.overlaps(liberties)
}

pub proof fn inside_move_stays_inside(
  wall: Points,
  room: Points,
  board: Board,
  color: Color,
  move: Move,
  after: Board,
  count: Int,
) {
  require count >= 1 and stands(wall, room, board, count)
  require is_in_room(room, move) and board.play(color, move) == after
  claim agree(room.complement(), board, after) and stands(wall, room, after, count)

  if move is :stone(point) {
    spec outside = room.plus(wall).complement()
    wall_has_a_liberty(wall, room, board, count)
    neighbors_are_mutual(room, outside)
    far_side_is_untouched(wall, outside, board, color, point, after)
    play_keeps_board_legal(board, color, move)
    prove agree(room.complement(), board, after)
    counts_grow(board.liberties(wall).minus(room), after.liberties(wall).minus(room))
  }
}

// Inside the room, a stone that's played outside is as good as a pass.
pub proof fn outside_move_stays_outside(
  wall: Points,
  room: Points,
  board: Board,
  color: Color,
  move: Move,
  after: Board,
  count: Int,
) {
  require count >= 2 and stands(wall, room, board, count)
  require not is_in_room(room, move) and board.play(color, move) == after
  claim agree(room, board, after) and stands(wall, room, after, count - 1)

  if move is :stone(point) {
    spec kept = board.liberties(wall).minus(room).minus(Points.only(point))
    counts_differ_by_one(board.liberties(wall).minus(room), point)
    prove kept.overlaps(kept)
    far_side_is_untouched(wall, room, board, color, point, after)
    play_keeps_board_legal(board, color, move)
    counts_grow(kept, after.liberties(wall).minus(room))
  }
}
