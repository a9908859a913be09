// Turns a teacher's positions into exercises, or says what's wrong with them.
import ./board { Board, Color, Move }
import ./captions
import ./exercise { Exercise, max_moves_to_live }
import ./fault { Fault, name_of }
import ./life
import ./points { Points, joined_group_is_whole }
import ./position { Position }
import ./problem { MoveCount, Problem, max_moves }
import ./repeats { is_repeat, is_repeat_by_rule }
import ./search { Fight }
import ./wall

const max_empty_points = 8

// The fight for the marked stones, if they're shut in a corner that's small enough to search.
fn fight_in(position: Position) -> Fight {
  claim if fails :too_large { position.is_too_large }
  claim if fails :no_liberty { not position.board.all_breathe() }
  claim if fails :wrong_marks {
    position.marked.is_empty() or not position.board.white.has_group(position.marked)
  }

  claim if fails :unsafe_wall {
    every group: Points { not wall.is_safe_wall(position.board, group) }
  }

  claim if fails :too_open {
    position.board.empty().minus(wall.outside_of(position.board)).count() > 8
  }

  claim if succeeds {
    not position.is_too_large and result.group(position.board) == position.marked
  }

  Position { board, marked, is_too_large } = position
  if is_too_large { fail Fault.too_large }
  if not board.is_legal() { fail Fault.no_liberty }

  target = marked.first() else fail Fault.wrong_marks
  fight = Fight(wall.room_in(board), target)
  proof joined_group_is_whole(board.white, Points.only(target), marked)
  if fight.group(board) != marked { fail Fault.wrong_marks }
  if not wall.is_secure(fight.room, board) {
    prove every group: Points { not wall.is_safe_wall(board, group) } by {
      wall.safe_wall_is_found(board, group)
    }

    fail Fault.unsafe_wall
  }

  if board.empty().among(fight.room).count() > max_empty_points { fail Fault.too_open }
  fight
}

// Whether no first move forces the capture within `limit` moves, under any ko rule.
spec fn holds_out(fight: Fight, board: Board, limit: Int) -> Bool {
  every move: Move { fight.is_certain(board, move, limit, false) }
}

// White is barred from taking a ko, so no ko rule lets Black be quicker.
fn fewest_moves(fight: Fight, board: Board) -> MoveCount? {
  claim holds_out(fight, board, if result is some(limit) { limit - 1 } else { 5 })

  for limit in 1..=max_moves {
    if fight.winning_move(board, limit, barred: :white) is not none { return limit }
  }

  none
}

fn winning_starts(fight: Fight, board: Board, limit: MoveCount, barred: Color) -> List<Move> {
  claim every move: Move {
    if result.has(move) {
      barred is :white or fight.is_certain(board, move, limit, true)
    } else {
      barred is :black or fight.is_certain(board, move, limit, false)
    }
  }

  var starts = List<Move>()
  for at, move in fight.moves {
    invariant every tried in fight.moves[..at] {
      starts.has(tried) or barred is :black or fight.is_certain(board, tried, limit, false)
    }

    if fight.wins_with(board, move, limit, barred) { starts.push(move) }
  }

  starts
}

// Whether these are just the moves that capture in `limit`, and no fewer moves would do.
spec fn are_quickest(fight: Fight, board: Board, starts: [Move], limit: Int) -> Bool {
  holds_out(fight, board, limit - 1)
    and every move: Move { fight.is_certain(board, move, limit, starts.has(move)) }
}

fn problem_in(fight: Fight, board: Board) -> Problem {
  claim if fails :no_capture { holds_out(fight, board, 5) }
  claim if fails :several_starts(starts) {
    starts.size >= 2 and any limit in 1..=5 { are_quickest(fight, board, starts, limit) }
  }

  claim if succeeds { result.fight == fight and result.board == board }

  limit = fewest_moves(fight, board) else fail Fault.no_capture
  starts = winning_starts(fight, board, limit, barred: :black)
  if starts != winning_starts(fight, board, limit, barred: :white) { fail Fault.ko_in_capture }
  if starts.size > 1 { fail Fault.several_starts(starts) }
  Problem.of(fight, board, limit) else panic("one start in a secure wall makes a problem")
}

// Whether this is a wrong try that White can't answer. It counts even if it takes a ko.
fn leaves_no_escape(problem: Problem, move: Move) -> Bool {
  if move is :pass or move == :stone(problem.key) { return false }
  after = problem.board.play(:black, move) else return false
  life.moves_to_live(problem.fight, after, max_moves_to_live) is none
}

fn exercise_in(position: Position) -> Exercise {
  claim if succeeds { Position.of(result) == position }
  claim never fails :same_as(_)

  problem = problem_in(fight_in(position), position.board)
  tries = problem.fight.moves.filter(move => leaves_no_escape(problem, move))
  if not tries.is_empty() { fail Fault.no_escape(tries) }
  Exercise.of(problem, tries_other_answers: true) else fail Fault.ko_in_answer
}

pub type Verdict = faultless(Exercise) | faulty(Fault)

spec fn Verdict.is_like(self, exercise: Exercise) -> Bool {
  self is :faultless(other) and is_repeat_by_rule(exercise, other)
}

fn verdict_on(position: Position, earlier: [Verdict]) -> Verdict {
  claim if result is :faultless(exercise) {
    Position.of(exercise) == position and every verdict in earlier { not verdict.is_like(exercise) }
  }

  claim if result is :faulty(:same_as(number)) {
    1 <= number <= earlier.size and any exercise: Exercise {
      Position.of(exercise) == position
        and earlier[number - 1].is_like(exercise)
        and every verdict in earlier[..number - 1] { not verdict.is_like(exercise) }
    }
  }

  exercise = exercise_in(position) catch fault { return :faulty(fault) }
  twin = earlier.find_where(verdict => verdict is :faultless(other) and is_repeat(exercise, other))
  if twin is some(index) { :faulty(:same_as(index + 1)) } else { :faultless(exercise) }
}

pub fn verdicts_on(positions: [Position]) -> List<Verdict> {
  claim result.size == positions.size and every at, verdict in result {
    if verdict is :faultless(exercise) {
      Position.of(exercise) == positions[at]
        and every earlier in result[..at] { not earlier.is_like(exercise) }
    }
  }

  var verdicts = List<Verdict>()
  for position in positions { verdicts.push(verdict_on(position, verdicts)) }
  verdicts
}

// Judges each position by itself, so that a repeat is no fault.
pub fn separate_verdicts_on(positions: [Position]) -> List<Verdict> {
  claim result.size == positions.size and every at, verdict in result {
    verdict is not :faulty(:same_as(_))
      and if verdict is :faultless(exercise) { Position.of(exercise) == positions[at] }
  }

  positions.map(position => verdict_on(position, earlier: []))
}

pub fn exercises_if_faultless(verdicts: [Verdict]) -> List<Exercise>? {
  claim (result is none) == any verdict in verdicts { verdict is :faulty(_) }
  claim if result is some(exercises) {
    exercises.size == verdicts.size
      and every at, verdict in verdicts { verdict == :faultless(exercises[at]) }
  }

  var exercises = List<Exercise>()
  for verdict in verdicts {
    :faultless(exercise) = verdict else return none
    exercises.push(exercise)
  }

  exercises
}

fn Verdict.words(self) -> Text {
  match self {
    :faultless(exercise) =>
      "{captions.task(exercise.problem)}, starting at {name_of(:stone(exercise.problem.key))}"
    :faulty(fault) => fault.words()
  }
}

pub fn Verdict.line(self, index: Int) -> Text { "{index + 1}. {@words()}" }
