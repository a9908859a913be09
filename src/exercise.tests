import ./board { Move }
import ./samples { three_in_a_row }

fn moves(line: Line) -> List<Move> { line.turns.map(turn => turn.move) }

test "the solution shows White's longest resistance, which may be a pass" {
  solution = samples.exercise(three_in_a_row, 4).solution
  expect moves(solution)
    == [:stone(1), :pass, :stone(0), :stone(2), :stone(1), :stone(0), :stone(1)]
  expect solution.board.white.is_empty()
  expect solution.sacrifices().map(turn => turn.number) == [1, 3, 5]
}

test "White answers each wrong try on the vital point" {
  refutations = samples.exercise(three_in_a_row, 4).refutations
  expect refutations.map(moves) == [[:stone(0), :stone(1)], [:stone(2), :stone(1)]]
}

test "the tries that leave the fewest liberties come first, and ties go in reading order" {
  // A stone on 2 or 9 leaves the marked stones two liberties, and one in the corner leaves three.
  refutations = samples.exercise(".O.X ..TX TTTX XXXX", 4).refutations
  expect refutations.map(line => moves(line)[0]) == [:stone(2), :stone(9), :stone(0)]
}

test "a problem is left out if its wrong tries are merely slow" {
  // White has one eye whatever happens, but a stone in the lower gap wastes a move.
  slow = samples.problem(".TX TTX XXX .XX XX", 1) else panic("the capture is the only start")
  expect Exercise.of(slow) is none
}

test "White may take three moves to make two eyes, but not four" {
  three = samples.exercise("X..XTX XXXTTX TTTT.X XXXXXX", 1)
  expect three.refutations.map(line => line.turns.size) == [6, 6]

  four = samples.problem(".XXTTX .OXXTX O.TTTX XXXXXX", 1) else panic("it has one start")
  after_try = four.board.play(:black, :stone(8)) else panic("the try is legal")
  expect life.moves_to_live(four.fight, after_try, 9) == 4 and Exercise.of(four) is none
}

test "a problem is left out if a wrong try takes a ko" {
  ko = samples.problem(".O.OX .OOXX .XXX TTX XXX", 1) else panic("it has one start")
  expect ko.board.play(:black, :stone(2)) is not none and Line(ko).then(:stone(2)) is none
  expect Exercise.of(ko) is none
}
