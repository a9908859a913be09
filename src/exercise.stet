// A problem with its answers: the solution, and White's reply to each wrong try.
import ./board { Board, Move, agree }
import ./life
import ./line { Line, Turn }
import ./outside { Games, escape_holds_outside, widens }
import ./problem { Problem }
import ./search { Fight, KoRule, is_in_room, play_barring }
import ./wall

// A beginner should be able to see why a try fails, so White has to have two eyes this soon.
pub const max_moves_to_live = 3

pub type Exercise {
  pub readonly problem: Problem,
  pub readonly solution: Line,
  pub readonly refutations: List<Line>,
}
  claim is_solution(@problem, @solution)
  // Every wrong try has a line that starts with it, and no other move has.
  claim every move: Move {
    is_wrong_try(@problem, move) == any line in @refutations { line.opens_with(move) }
  }
  claim every line in @refutations { is_refutation(@problem, line) }

// A refutation ends on the white move that makes two eyes. Each white move before that makes sure
// of them too, whatever Black does next, and not just against the black moves that are shown.
pub spec fn is_refutation(problem: Problem, line: Line) -> Bool {
  opaque
  line.start == problem.board
    and line.turns.size % 2 == 0
    and 2 <= line.turns.size <= 2 * max_moves_to_live
    and life.is_alive(line.board, problem.fight.target)
    and every turn in line.turns { keeps_white_safe(problem, turn) }
}

pub spec fn keeps_white_safe(problem: Problem, turn: Turn) -> Bool {
  opaque
  is_in_room(problem.fight.room, turn.move)
    and (turn.color is :black
      or life.will_live(problem.fight, turn.after, max_moves_to_live - turn.number / 2))
}

// A legal first stone inside the wall, other than the key.
pub spec fn is_wrong_try(problem: Problem, move: Move) -> Bool {
  opaque
  move is :stone(_)
    and move != :stone(problem.key)
    and is_in_room(problem.fight.room, move)
    and problem.board.play(:black, move) is not none
}

// A solution starts with the key, and captures on the last move that's allowed. Neither side goes
// wrong on the way.
pub spec fn is_solution(problem: Problem, line: Line) -> Bool {
  line.start == problem.board
    and line.opens_with(:stone(problem.key))
    and line.turns.size == 2 * problem.limit - 1
    and not line.board.white.has(problem.fight.target)
    and every turn in line.turns { is_best_play(problem, turn) }
}

// A black move has to force the capture in the moves that are left, and after a white one Black has
// to need them all. Both hold under every ko rule.
pub spec fn is_best_play(problem: Problem, turn: Turn) -> Bool {
  opaque
  left = problem.limit - turn.number / 2
  if turn.color is :black {
    return problem.fight.is_certain(turn.before, turn.move, left, true)
  }

  every move: Move { problem.fight.is_certain(turn.after, move, left - 1, false) }
}

// Returns none if a wrong try is merely slow, or if an answer can't be shown without a ko.
//
// No answer ever takes a ko, but White's most natural one may lead to a ko where another that's as
// quick wouldn't. `tries_other_answers` looks for that other one. Seeded sheets don't, since
// finding more exercises would change them.
pub fn Exercise.of(problem: Problem, tries_other_answers: Bool = false) -> Exercise? {
  claim if result is some(exercise) { exercise.problem == problem }

  var refutations = List<Line>()
  for at, move in problem.fight.moves {
    invariant every line in refutations {
      is_refutation(problem, line)
        and line.turns.size > 0
        and is_wrong_try(problem, line.turns[0].move)
    }

    invariant every tried in problem.fight.moves[..at] {
      if is_wrong_try(problem, tried) {
        any line in refutations { line.opens_with(tried) }
      }
    }

    if move is :pass or move == :stone(problem.key) { continue }
    if problem.board.play(:black, move) is none { continue }
    prove problem.fight.moves.has(move)
    prove is_wrong_try(problem, move)
    refutations.push(try refute(problem, try Line(problem).then(move), tries_other_answers))
  }

  // The tries that leave White the fewest liberties are the most tempting, so they come first.
  refutations.sort_by(line => problem.fight.liberty_count(line.turns[0].after))

  Exercise { problem, solution: try solve(problem), refutations }
}

// Extends the line by the most natural of the moves that are good enough. That's a stone rather
// than a pass, then the largest capture, and then the point that the problem is about.
fn continued(problem: Problem, line: Line, is_good: fn(Turn) -> Bool) -> Line? {
  claim if result is some(next) {
    next.continues(line)
      and is_in_room(problem.fight.room, next.last_turn().move)
      and is_good(next.last_turn())
  }

  options = problem.fight.moves.filter_map(move => line.then(move))
  prove every next in options {
    next.continues(line) and is_in_room(problem.fight.room, next.last_turn().move)
  }

  good = options.filter(next => is_good(next.last_turn()))
  prove every next in good {
    next.continues(line) and is_in_room(problem.fight.room, next.last_turn().move)
  }

  prove every next in good { is_good(next.last_turn()) }
  good.max_by(next => {
    turn = next.last_turn()
    (turn.move is :stone(_), turn.captured().count(), turn.move == :stone(problem.key))
  })
}

// The capture against White's longest resistance.
fn solve(problem: Problem) -> Line? {
  claim if result is some(line) { is_solution(problem, line) }

  fight = problem.fight
  var line = try Line(problem).then(:stone(problem.key))
  for left in reverse 1..problem.limit {
    invariant line.start == problem.board and line.turns.size == 2 * (problem.limit - left) + 1
    invariant line.turns[0].move == :stone(problem.key)
    invariant every turn in line.turns { is_best_play(problem, turn) }

    defended = try continued(problem, line, turn => {
      fight.winning_move(turn.after, left - 1, barred: :white) is none
    })

    prove every move: Move { fight.is_certain(defended.board, move, left - 1, false) }
    prove is_best_play(problem, defended.last_turn())
    wins = fight.moves.filter(move => fight.wins_with(defended.board, move, left, barred: :black))
    prove every move in wins { fight.is_certain(defended.board, move, left, true) }
    line = try continued(problem, defended, turn => wins.has(turn.move))
    prove line.last_turn().before == defended.board
    prove is_best_play(problem, line.last_turn())
  }

  prove is_best_play(problem, line.last_turn())
  proof fight.last_move_captures(line.last_turn().before, line.last_turn().move)
  line
}

// Whether Black, without taking a ko, can make White use all of `needed` more moves to live.
fn can_press(fight: Fight, board: Board, needed: Int) -> Bool {
  fight.moves.any(move => {
    after = play_barring(:black, board, :black, move) else return false
    not life.can_live(fight, after, needed - 1)
  })
}

// Goes on from a black move until White has two eyes, by the quickest way.
fn refute(problem: Problem, line: Line, tries_other_answers: Bool) -> Line? {
  proved require line.start == problem.board and line.turns.size % 2 == 1
  proved require every turn in line.turns { keeps_white_safe(problem, turn) }
  claim if result is some(whole) {
    is_refutation(problem, whole) and whole.opens_with(line.turns[0].move)
  }

  fight = problem.fight
  left = max_moves_to_live - line.turns.size / 2
  needed = try life.moves_to_live(fight, line.board, left)
  answered = try continued(problem, line, turn => {
    life.lives_with(fight, turn.before, turn.move, needed)
      and (not tries_other_answers or can_press(fight, turn.after, needed - 1))
  })

  proof life.more_time_is_no_harm(fight, answered.board, needed - 1, left - 1)
  prove keeps_white_safe(problem, answered.last_turn())
  if needed == 1 { return answered }
  pressed =
    try continued(problem, answered, turn => not life.can_live(fight, turn.after, needed - 2))
  prove keeps_white_safe(problem, pressed.last_turn())
  refute(problem, pressed, tries_other_answers)
}

// A pupil who's shown that a try fails is never misled. After any of White's moves in the diagram,
// Black can't force the capture at all: in any number of moves, anywhere, under any ko rule.
pub proof fn shown_answer_saves_white(
  exercise: Exercise,
  line: Line,
  at: Int,
  wide: Fight,
  rule: KoRule,
  move: Move,
  limit: Int,
) {
  require exercise.refutations.has(line) and widens(wide, exercise.problem.fight)
  require 0 <= at < line.turns.size and line.turns[at].color is :white
  claim not wide.forces(rule, line.turns[at].before, line.turns[at].after, move, limit)

  spec (problem, turn) = (exercise.problem, line.turns[at])
  prove is_refutation(problem, line) and keeps_white_safe(problem, turn)
  play_stays_inside(problem, line, at)
  spec games = Games { narrow: problem.fight, wide, wall: problem.wall(), rule }
  escape_holds_outside(
    games,
    turn.before,
    turn.after,
    max_moves_to_live - turn.number / 2,
    move,
    limit,
  )
}

proof fn play_stays_inside(problem: Problem, line: Line, at: Int) {
  require is_refutation(problem, line) and 0 <= at < line.turns.size

  spec (room, turn) = (problem.fight.room, line.turns[at])
  claim wall.stands(problem.wall(), room, turn.after, wall.min_liberties)
  claim agree(room.complement(), turn.before, turn.after) and turn.after.white.is_within(room)

  decreases at

  if at > 0 { play_stays_inside(problem, line, at - 1) }
  prove keeps_white_safe(problem, turn)
  wall.inside_move_stays_inside(
    problem.wall(),
    room,
    turn.before,
    turn.color,
    turn.move,
    turn.after,
    wall.min_liberties,
  )
}
