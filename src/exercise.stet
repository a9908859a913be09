// A problem with its answers: the solution, and White's reply to each wrong try.
import ./life
import ./line { Line, Turn }
import ./problem { Problem }

// A beginner should be able to see why a try fails, so White has to have two eyes this soon.
const max_moves_to_live = 3

pub type Exercise {
  pub readonly problem: Problem,
  pub readonly solution: Line,
  pub readonly refutations: List<Line>,
}
  // The solution that's shown starts with the key, and captures on the last move that's allowed.
  claim @solution.start == @problem.board and @solution.turns.size == 2 * @problem.limit - 1
  claim @solution.turns.size > 0 and @solution.turns[0].move == :stone(@problem.key)
  claim not @solution.board.white.has(@problem.fight.target)

// Returns none if a wrong try is merely slow, or if an answer can't be shown without a ko.
pub fn Exercise.of(problem: Problem) -> Exercise? {
  var refutations = List<Line>()
  for move in problem.fight.moves {
    if move is :pass or move == :stone(problem.key) { continue }
    if problem.board.play(:black, move) is none { continue }
    refutations.push(try refute(problem, try Line(problem).then(move)))
  }

  // The tries that leave White the fewest liberties are the most tempting, so they come first.
  refutations.sort_by(line => problem.fight.liberty_count(line.turns[0].after))

  solution = try solve(problem)
  if not is_solution(problem, solution) { panic("the line doesn't solve the problem") }
  Exercise { problem, solution, refutations }
}

fn is_solution(problem: Problem, line: Line) -> Bool {
  line.start == problem.board
    and line.turns.size == 2 * problem.limit - 1
    and line.turns[0].move == :stone(problem.key)
    and problem.fight.is_won(line.board)
}

// Extends the line by the most natural of the moves that are good enough. That's a stone rather
// than a pass, then the largest capture, and then the point that the problem is about.
fn continued(problem: Problem, line: Line, is_good: fn(Turn) -> Bool) -> Line? {
  options = problem.fight.moves.filter_map(move => line.then(move))
  options.filter(next => is_good(next.last_turn())).max_by(next => {
    turn = next.last_turn()
    (turn.move is :stone(_), turn.captured().count(), turn.move == :stone(problem.key))
  })
}

// The capture against White's longest resistance.
fn solve(problem: Problem) -> Line? {
  fight = problem.fight
  var line = try Line(problem).then(:stone(problem.key))
  for left in reverse 1..problem.limit {
    defended = try continued(problem, line, turn => {
      fight.winning_move(turn.after, left - 1, barred: :white) is none
    })

    wins = fight.moves.filter(move => fight.wins_with(defended.board, move, left, barred: :black))
    line = try continued(problem, defended, turn => wins.has(turn.move))
  }

  line
}

// Goes on from a black move until White has two eyes, by the quickest way.
fn refute(problem: Problem, line: Line) -> Line? {
  fight = problem.fight
  needed = try life.moves_to_live(fight, line.board, max_moves_to_live)
  answered =
    try continued(problem, line, turn => { life.lives_with(fight, turn.before, turn.move, needed) })

  if needed == 1 { return answered }
  pressed =
    try continued(problem, answered, turn => not life.can_live(fight, turn.after, needed - 2))
  refute(problem, pressed)
}
