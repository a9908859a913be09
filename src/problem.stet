// What makes a position a problem.
import ./board { Board, Color, Move, group_falls_together }
import ./outside { Games, outside_changes_nothing, widens }
import ./points { Point, Points, nothing_else_is_joined, one_point_joins_one_group }
import ./search { Fight, KoRule, follows }
import ./wall

// How many moves Black needs. Longer captures are rare in a room this small.
pub const max_moves = 5

pub type MoveCount = Int where 1 <= it <= max_moves

// Black is to play, and to capture within `limit` black moves. `key` is the way to start.
pub type Problem {
  pub readonly fight: Fight,
  pub readonly board: Board,
  pub readonly limit: MoveCount,
  pub readonly key: Point,
}
  // The stones obey the rules of capture, and there's a white group to take.
  claim @board.all_breathe() and @board.white.has(@fight.target)
  // The white stones are all inside a secure wall.
  claim @board.white.is_within(@fight.room)
  claim wall.stands(@board.black.minus(@fight.room), @fight.room, @board, wall.min_liberties)
  // Under every ko rule, the key forces the capture in time, and no other stone or pass does.
  claim every move: Move {
    @fight.is_certain(@board, move, @limit, move == :stone(@key))
  }
  // It can't be done in fewer moves.
  claim every move: Move { @fight.is_certain(@board, move, @limit - 1, false) }

// Returns the position as a problem, if it has just one solution, of exactly `limit` moves.
pub fn Problem.of(fight: Fight, board: Board, limit: MoveCount) -> Problem? {
  claim if result is some(problem) { problem.limit == limit }

  if not board.is_legal() or fight.is_won(board) { return none }

  // Each search bars the side whose success it's meant to show, so no verdict rests on a ko.
  if fight.winning_move(board, limit - 1, barred: :white) is not none { return none }
  :stone(key) = try fight.winning_move(board, limit, barred: :black) else return none
  if fight.moves.any(
    move => move != :stone(key) and fight.wins_with(board, move, limit, barred: :white)
  ) {
    return none
  }

  if not wall.is_secure(fight.room, board) { return none }
  Problem { fight, board, limit, key }
}

pub spec fn Problem.wall(self) -> Points { @board.black.minus(@fight.room) }

// However long the play goes on, the wall stands until more stones have been played outside it than
// one side has moves.
pub proof fn wall_is_safe(problem: Problem, moves: Int) {
  claim wall.outlasts(problem.wall(), problem.fight.room, problem.board, moves, problem.limit)

  wall.wall_outlasts_its_liberties(
    problem.wall(),
    problem.fight.room,
    problem.board,
    moves,
    problem.limit,
  )
}

// Under any ko rule, a pupil who finds a start that works is never told that it's wrong, and one
// who plays the key can't be stopped. That holds inside the wall, and even on the whole board.
pub proof fn answer_holds_anywhere(problem: Problem, wide: Fight, rule: KoRule, start: Move) {
  require widens(wide, problem.fight)
  claim wide.forces(rule, problem.board, problem.board, start, problem.limit)
    == (start == :stone(problem.key))
  claim not wide.forces(rule, problem.board, problem.board, start, problem.limit - 1)

  spec games = Games { narrow: problem.fight, wide, wall: problem.wall(), rule }
  prove problem.board.play(:white, :pass) == problem.board
  prove follows(problem.board, :white, problem.board)
  outside_changes_nothing(games, problem.board, start, problem.limit)
  outside_changes_nothing(games, problem.board, start, problem.limit - 1)
}

// The stones to capture.
pub fn Problem.marked(self) -> Points {
  claim result.has(@fight.target) and @board.white.has_group(result)

  proof one_point_joins_one_group(@board.white, @fight.target)
  @fight.group(@board)
}

// The points that the wall shuts in with White's stones. That leaves out the black stones in the
// room that are joined to the wall, and any empty pockets among them.
pub fn Problem.arena(self) -> Points {
  claim @board.white.is_within(result) and result.is_within(@fight.room)

  whole_wall = @board.black.joined_to(@fight.room.complement())
  proof wall.wall_has_a_liberty(@wall(), @fight.room, @board, wall.min_liberties)
  proof nothing_else_is_joined(whole_wall.complement(), @board.white, @fight.room)
  whole_wall.complement().joined_to(@board.white)
}

// The search only watches the target, but a move takes all of the marked stones or none of them.
pub proof fn marked_stones_fall_together(problem: Problem, board: Board, color: Color, move: Move) {
  require problem.marked().is_within(board.white)
  claim if board.play(color, move) is some(after) {
    if after.white.has(problem.fight.target) {
      problem.marked().is_within(after.white)
    } else {
      not problem.marked().overlaps(after.white)
    }
  }

  group_falls_together(board, color, move, problem.marked())
}
