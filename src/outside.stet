// Why the search needn't look outside the wall. These proofs follow two games side by side. In the
// narrow one, play is kept to the room, and in the wide one it may go elsewhere too. A stone
// outside in the wide game is matched by a pass in the narrow one.
import ./board { Board, Color, Move, agree, near_side_plays_alike, takes_ko }
import ./life { is_alive, life_is_never_captured, more_black_stones_are_no_harm, saves, will_live }
import ./points { Points }
import ./search { Fight, KoRule, follows, is_in_room, only_a_ko_repeats, outcome }
import ./wall {
  cost, inside_move_stays_inside, outside_move_stays_outside, stands, wall_has_a_liberty,
}

// Whether `wide` is a fight for the same stones as `narrow`, with at least as much room.
pub spec fn widens(wide: Fight, narrow: Fight) -> Bool {
  wide.target == narrow.target and narrow.room.is_within(wide.room)
}

pub spec data Games { narrow: Fight, wide: Fight, wall: Points, rule: KoRule }

pub spec fn Games.is_valid(self) -> Bool {
  widens(@wide, @narrow) and @narrow.room.has(@narrow.target)
}

// What a move in the wide game amounts to in the narrow one.
pub spec fn Games.inside(self, move: Move) -> Move {
  if is_in_room(@narrow.room, move) { move } else { :pass }
}

// While the wall has more liberties than either side has moves, the same captures can be forced.
pub proof fn outside_changes_nothing(games: Games, board: Board, move: Move, limit: Int) {
  require games.is_valid()
    and limit >= 0
    and stands(games.wall, games.narrow.room, board, limit + 1)
  claim if games.narrow.forces(games.rule, board, board, move, limit) {
    games.wide.forces(games.rule, board, board, move, limit)
  }

  claim if games.wide.forces(games.rule, board, board, move, limit) {
    games.narrow.forces(games.rule, board, board, games.inside(move), limit)
  }

  spec start = GameState { previous: board, board, liberties: limit + 1 }
  if games.wins(games.narrow, start, move, limit) {
    win_carries_out(games, start, start, move, limit)
  }

  if games.wins(games.wide, start, move, limit) { win_carries_in(games, start, start, move, limit) }
}

// If White is sure of two eyes against play in the room, Black can never force the capture.
pub proof fn escape_holds_outside(
  games: Games,
  previous: Board,
  board: Board,
  time: Int,
  move: Move,
  limit: Int,
) {
  require games.is_valid() and time >= 0 and stands(games.wall, games.narrow.room, board, time + 1)
  require agree(games.narrow.room.complement(), previous, board)
    and board.white.is_within(games.narrow.room)
  require will_live(games.narrow, board, time)
  claim not games.wide.forces(games.rule, previous, board, move, limit)

  spec start = GameState { previous, board, liberties: time + 1 }
  escape_carries_out(games, start, start, time, move, limit)
}

// A game's board, the one from before the last move, which the ko rule looks at, and how many
// liberties the wall is known to have outside.
spec data GameState { previous: Board, board: Board, liberties: Int }

spec fn Games.play(self, from: GameState, color: Color, move: Move) -> GameState? {
  board = outcome(@rule, from.previous, from.board, color, move) else return none
  GameState { previous: from.board, board, liberties: from.liberties - cost(@narrow.room, move) }
}

spec fn Games.wins(self, fight: Fight, from: GameState, move: Move, limit: Int) -> Bool {
  fight.forces(@rule, from.previous, from.board, move, limit)
}

spec fn Games.can_win(self, fight: Fight, from: GameState, limit: Int) -> Bool {
  any move: Move { fight.forces(@rule, from.previous, from.board, move, limit) }
}

// Whether both walls stand, and the two games have gone the same way inside them.
spec fn Games.match_up(self, a: GameState, b: GameState) -> Bool {
  opaque
  room = @narrow.room
  min(a.liberties, b.liberties) >= 1
    and stands(@wall, room, a.board, a.liberties)
    and stands(@wall, room, b.board, b.liberties)
    and agree(room, a.board, b.board)
    and agree(room, a.previous, b.previous)
}

// Whether the last move changed nothing outside the room.
spec fn Games.was_quiet(self, state: GameState) -> Bool {
  opaque
  agree(@narrow.room.complement(), state.previous, state.board)
}

proof fn boards_are_equal(room: Points, a: Board, b: Board) {
  require agree(room, a, b) and agree(room.complement(), a, b)
  claim a == b

  prove a.black.is_within(b.black) and b.black.is_within(a.black)
  prove a.white.is_within(b.white) and b.white.is_within(a.white)
}

proof fn matching_goes_both_ways(games: Games, a: GameState, b: GameState) {
  require games.match_up(a, b)
  claim games.match_up(b, a)
  claim if games.is_valid() {
    a.board.white.has(games.narrow.target) == b.board.white.has(games.wide.target)
  }
}

// A move in the room can be copied to the other game. It can only repeat the board there if it does
// here, so long as the last move here changed nothing outside.
proof fn inside_move_is_copied(
  games: Games,
  from: GameState,
  to: GameState,
  color: Color,
  move: Move,
) {
  require games.match_up(from, to) and games.was_quiet(from) and is_in_room(games.narrow.room, move)
  claim if games.play(from, color, move) is some(next) {
    games.play(to, color, move) is some(copied)
      and games.match_up(next, copied)
      and games.was_quiet(next)
      and games.was_quiet(copied)
  }

  spec (wall, room) = (games.wall, games.narrow.room)
  if games.play(from, color, move) is some(next) {
    inside_move_stays_inside(wall, room, from.board, color, move, next.board, from.liberties)
    if move is :stone(point) {
      // Each game's wall has a liberty outside, though it needn't be the same one.
      wall_has_a_liberty(wall, room, from.board, from.liberties)
      wall_has_a_liberty(wall, room, to.board, to.liberties)
      near_side_plays_alike(wall, room, from.board, to.board, color, point, next.board)
    }

    prove to.board.play(color, move) is some(board) and agree(room, next.board, board)
    if to.board.play(color, move) is some(board) {
      inside_move_stays_inside(wall, room, to.board, color, move, board, to.liberties)
      if board == to.previous { boards_are_equal(room, next.board, from.previous) }
    }
  }
}

// Any move in the wide game is matched in the narrow one, while the wall has a liberty to spare.
proof fn move_is_matched(
  games: Games,
  wide: GameState,
  narrow: GameState,
  color: Color,
  move: Move,
) {
  require games.match_up(wide, narrow) and games.was_quiet(wide) and wide.liberties >= 2
  claim if games.play(wide, color, move) is some(next) {
    games.play(narrow, color, games.inside(move)) is some(matched)
      and games.match_up(next, matched)
      and games.was_quiet(matched)
  }

  spec (wall, room) = (games.wall, games.narrow.room)
  if is_in_room(room, move) {
    inside_move_is_copied(games, wide, narrow, color, move)
  } else if games.play(wide, color, move) is some(next) {
    outside_move_stays_outside(wall, room, wide.board, color, move, next.board, wide.liberties)
  }
}

// White's stones outside don't spoil a capture that works in the room.
proof fn win_carries_out(games: Games, narrow: GameState, wide: GameState, move: Move, limit: Int) {
  require games.is_valid() and games.match_up(narrow, wide) and games.was_quiet(narrow)
  require wide.liberties > limit and games.wins(games.narrow, narrow, move, limit)
  claim games.wins(games.wide, wide, move, limit)
  decreases max(limit, 0)

  prove limit > 0 and is_in_room(games.narrow.room, move) and is_in_room(games.wide.room, move)

  inside_move_is_copied(games, narrow, wide, :black, move)
  if games.play(narrow, :black, move) is some(narrow_2)
      and games.play(wide, :black, move) is some(wide_2) {
    matching_goes_both_ways(games, narrow_2, wide_2)
    prove every reply: Move {
      if wide_2.board.white.has(games.wide.target)
          and games.play(wide_2, :white, reply) is some(next) {
        games.can_win(games.wide, next, limit - 1)
      }
    } by {
      move_is_matched(games, wide_2, narrow_2, :white, reply)
      if games.play(wide_2, :white, reply) is some(wide_3)
          and games.play(narrow_2, :white, games.inside(reply)) is some(narrow_3) {
        prove games.can_win(games.narrow, narrow_3, limit - 1)
        prove every again: Move {
          if games.wins(games.narrow, narrow_3, again, limit - 1) {
            games.wins(games.wide, wide_3, again, limit - 1)
          }
        } by {
          win_carries_out(games, narrow_3, wide_3, again, limit - 1)
        }
      }
    }
  }
}

// Nor do Black's make a capture work that doesn't work in the room.
proof fn win_carries_in(games: Games, narrow: GameState, wide: GameState, move: Move, limit: Int) {
  require games.is_valid() and games.match_up(wide, narrow) and games.was_quiet(wide)
  require wide.liberties > limit and games.wins(games.wide, wide, move, limit)
  claim games.wins(games.narrow, narrow, games.inside(move), limit)
  decreases max(limit, 0)

  prove limit > 0 and is_in_room(games.narrow.room, games.inside(move))

  move_is_matched(games, wide, narrow, :black, move)
  if games.play(wide, :black, move) is some(wide_2)
      and games.play(narrow, :black, games.inside(move)) is some(narrow_2) {
    matching_goes_both_ways(games, wide_2, narrow_2)
    prove every reply: Move {
      if narrow_2.board.white.has(games.narrow.target)
          and is_in_room(games.narrow.room, reply)
          and games.play(narrow_2, :white, reply) is some(next) {
        games.can_win(games.narrow, next, limit - 1)
      }
    } by {
      inside_move_is_copied(games, narrow_2, wide_2, :white, reply)
      if games.play(narrow_2, :white, reply) is some(narrow_3)
          and games.play(wide_2, :white, reply) is some(wide_3) {
        prove is_in_room(games.wide.room, reply)
        prove games.can_win(games.wide, wide_3, limit - 1)
        prove every again: Move {
          if games.wins(games.wide, wide_3, again, limit - 1) {
            games.wins(games.narrow, narrow_3, games.inside(again), limit - 1)
          }
        } by {
          win_carries_in(games, narrow_3, wide_3, again, limit - 1)
        }
      }
    }
  }
}

// Whether the wide game differs outside the room only by having more black stones.
spec fn Games.only_black_went_out(self, narrow: Board, wide: Board) -> Bool {
  opaque
  every at in 0..64 {
    if not @narrow.room.has(at) {
      not narrow.white.has(at)
        and not wide.white.has(at)
        and (wide.black.has(at) or not narrow.black.has(at))
    }
  }
}

// White answers as in the narrow game, and has two eyes before the wall's liberties are gone.
proof fn escape_carries_out(
  games: Games,
  narrow: GameState,
  wide: GameState,
  time: Int,
  move: Move,
  limit: Int,
) {
  require games.is_valid() and games.match_up(wide, narrow) and games.was_quiet(wide)
  require games.only_black_went_out(narrow.board, wide.board)
  require wide.liberties > time and will_live(games.narrow, narrow.board, time)
  claim not games.wins(games.wide, wide, move, limit)
  decreases max(time, 0)

  spec (room, target) = (games.narrow.room, games.narrow.target)
  if is_alive(narrow.board, target) {
    more_black_stones_are_no_harm(narrow.board, target, wide.board)
    life_is_never_captured(games.wide, games.rule, wide.previous, wide.board, move, limit)
    return
  }

  move_is_matched(games, wide, narrow, :black, move)
  if games.play(wide, :black, move) is some(wide_2)
      and games.play(narrow, :black, games.inside(move)) is some(narrow_2) {
    matching_goes_both_ways(games, wide_2, narrow_2)
    prove is_in_room(room, games.inside(move))
      and narrow.board.play(:black, games.inside(move)) == narrow_2.board
    prove follows(narrow.board, :black, narrow_2.board) and wide_2.board.white.has(target)
    prove games.only_black_went_out(narrow_2.board, wide_2.board)
    prove every reply: Move {
      if is_in_room(room, reply) and saves(games.narrow, narrow_2.board, reply, time) {
        games.defends(wide_2, reply, limit - 1)
      }
    } by {
      only_a_ko_repeats(narrow_2.board, :white, reply)
      inside_move_is_copied(games, narrow_2, wide_2, :white, reply)
      prove games.play(narrow_2, :white, reply) is not none
      if games.play(narrow_2, :white, reply) is some(narrow_3)
          and games.play(wide_2, :white, reply) is some(wide_3) {
        matching_goes_both_ways(games, narrow_3, wide_3)
        prove games.only_black_went_out(narrow_3.board, wide_3.board)
        prove every again: Move { not games.wins(games.wide, wide_3, again, limit - 1) } by {
          escape_carries_out(games, narrow_3, wide_3, time - 1, again, limit - 1)
        }
      }
    }

    prove any reply: Move { games.defends(wide_2, reply, limit - 1) }
  }
}

// Whether Black can't win the wide game in `limit` more moves, after this white one.
spec fn Games.defends(self, from: GameState, reply: Move, limit: Int) -> Bool {
  opaque
  is_in_room(@wide.room, reply)
    and @play(from, :white, reply) is some(next)
    and not @can_win(@wide, next, limit)
}
