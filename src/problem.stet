// What makes a position a problem.
import ./board { Board, Move }
import ./points { Point, Points }
import ./search { Fight, follows, ordinary_ko }

// Black is to play, and to capture within `limit` black moves. `key` is the way to start.
pub type Problem {
  pub readonly fight: Fight,
  pub readonly board: Board,
  pub readonly limit: Int,
  pub readonly key: Point,
}
  // The stones obey the rules of capture, and there's a white group to take.
  claim @board.all_breathe() and @board.white.has(@fight.target)
  claim @limit >= 1
  // Under every ko rule, the key forces the capture in time, and no other stone or pass does.
  claim every move: Move {
    @fight.is_certain(@board, move, @limit, move == :stone(@key))
  }
  // It can't be done in fewer moves.
  claim every move: Move { @fight.is_certain(@board, move, @limit - 1, false) }

// Returns the position as a problem, if it has just one solution, of exactly `limit` moves.
pub fn Problem.of(fight: Fight, board: Board, limit: Int) -> Problem? {
  require limit >= 1

  if not board.is_legal() or fight.is_won(board) { return none }

  // Each search bars the side whose success it's meant to show, so no verdict rests on a ko.
  if fight.winning_move(board, limit - 1, barred: :white) is not none { return none }
  :stone(key) = try fight.winning_move(board, limit, barred: :black) else return none
  if fight.moves.any(
    move => move != :stone(key) and fight.wins_with(board, move, limit, barred: :white)
  ) {
    return none
  }

  Problem { fight, board, limit, key }
}

// In ordinary go, a pupil who finds a start that works is never told that it's wrong, and one who
// plays the key can't be stopped.
pub proof fn pupil_is_judged_fairly(problem: Problem, start: Move) {
  claim problem.fight.forces(ordinary_ko, problem.board, problem.board, start, problem.limit)
    == (start == :stone(problem.key))

  prove problem.board.play(:white, :pass) == problem.board
  prove follows(problem.board, :white, problem.board)
}

// The stones to capture.
pub fn Problem.marked(self) -> Points { @fight.group(@board) }
