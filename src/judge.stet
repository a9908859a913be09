// Turns a teacher's positions into exercises, or says what's wrong with them.
import ./board { Board, Color, Move }
import ./captions
import ./compose { is_same_position }
import ./exercise { Exercise, max_moves_to_live }
import ./fault { Fault, name_of }
import ./life
import ./position { Position }
import ./problem { MoveCount, Problem, max_moves }
import ./search { Fight }
import ./wall

const max_empty_points = 8

// The fight for the marked stones, if they're shut in a corner that's small enough to search.
fn fight_in(position: Position) -> Fight {
  Position { board, marked, is_too_large } = position
  if is_too_large { fail Fault.too_large }
  if not board.is_legal() { fail Fault.no_liberty }

  target = marked.first() else fail Fault.wrong_marks
  fight = Fight(wall.room_in(board), target)
  if fight.group(board) != marked { fail Fault.wrong_marks }
  if not wall.is_secure(fight.room, board) { fail Fault.unsafe_wall }
  if board.empty().among(fight.room).count() > max_empty_points { fail Fault.too_open }
  fight
}

// White is barred from taking a ko, so no ko rule lets Black be quicker.
fn fewest_moves(fight: Fight, board: Board) -> MoveCount? {
  for limit in 1..=max_moves {
    if fight.winning_move(board, limit, barred: :white) is not none { return limit }
  }

  none
}

fn winning_starts(fight: Fight, board: Board, limit: MoveCount, barred: Color) -> List<Move> {
  fight.moves.filter(move => fight.wins_with(board, move, limit, barred))
}

fn problem_in(fight: Fight, board: Board) -> Problem {
  limit = fewest_moves(fight, board) else fail Fault.no_capture
  starts = winning_starts(fight, board, limit, barred: :black)
  if starts != winning_starts(fight, board, limit, barred: :white) { fail Fault.ko_in_capture }
  if starts.size > 1 { fail Fault.several_starts(starts) }
  Problem.of(fight, board, limit) else panic("one start in a secure wall makes a problem")
}

// Whether this is a wrong try that White can't answer. It counts even if it takes a ko.
fn leaves_no_escape(problem: Problem, move: Move) -> Bool {
  if move is :pass or move == :stone(problem.key) { return false }
  after = problem.board.play(:black, move) else return false
  life.moves_to_live(problem.fight, after, max_moves_to_live) is none
}

fn exercise_in(position: Position) -> Exercise {
  problem = problem_in(fight_in(position), position.board)
  tries = problem.fight.moves.filter(move => leaves_no_escape(problem, move))
  if not tries.is_empty() { fail Fault.no_escape(tries) }
  Exercise.of(problem, avoids_kos: true) else fail Fault.ko_in_answer
}

pub type Verdict = faultless(Exercise) | faulty(Fault)

fn verdict_on(position: Position, earlier: [Verdict]) -> Verdict {
  exercise = exercise_in(position) catch fault { return :faulty(fault) }
  twin = earlier.find_where(
    verdict => verdict is :faultless(other) and is_same_position(exercise, other)
  )
  if twin is some(index) { :faulty(:same_as(index + 1)) } else { :faultless(exercise) }
}

pub fn verdicts_on(positions: [Position]) -> List<Verdict> {
  var verdicts = List<Verdict>()
  for position in positions { verdicts.push(verdict_on(position, verdicts)) }
  verdicts
}

pub fn exercises_if_faultless(verdicts: [Verdict]) -> List<Exercise>? {
  var exercises = List<Exercise>()
  for verdict in verdicts {
    :faultless(exercise) = verdict else return none
    exercises.push(exercise)
  }

  exercises
}

fn Verdict.words(self) -> Text {
  match self {
    :faultless(exercise) =>
      "{captions.task(exercise.problem)}, starting at {name_of(:stone(exercise.problem.key))}"
    :faulty(fault) => fault.words()
  }
}

pub fn Verdict.line(self, index: Int) -> Text { "{index + 1}. {@words()}" }
