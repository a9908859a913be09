import ./model
import ./points { Point }
import ./samples

// Plays these points of the top row, in the position with three empty points in a row.
fn played(points: [Point]) -> Line? {
  var line = Line(try samples.problem(samples.three_in_a_row, 4))
  for point in points { line = try line.then(:stone(point)) }
  line
}

test "a new diagram starts when a point is played again" {
  line = played([1, 0, 2, 0]) else panic("the moves are legal")
  expect line.diagrams().map(diagram => diagram.turns.map(turn => turn.number)) == [[1, 2, 3], [4]]
  expect line.diagrams()[1].before() == model.board(".XX.X ....X XXXXX")
}

test "a line refuses an illegal move" { expect played([1, 1]) is none }

test "only the black stones that White takes are sacrifices" {
  taken = played([0, 1]) else panic("the moves are legal")
  expect taken.sacrifices().map(turn => turn.number) == [1]

  kept = played([1, 0, 2]) else panic("the moves are legal")
  expect kept.sacrifices().is_empty()
}

type Step = Int where 0 <= it <= 4

test "the diagrams show each move once, and never two stones on a point" (steps: List<Step>) {
  var line = played([]) else panic("the sample is a problem")
  for step in steps {
    line = line.then(if step == 4 { :pass } else { :stone(step) }) else continue
  }

  expect line.diagrams().flat_map(diagram => diagram.turns) == line.turns
  for diagram in line.diagrams() {
    var free = diagram.before().empty()
    for turn in diagram.turns {
      expect turn.placed().is_within(free)
      free = free.minus(turn.placed())
    }
  }
}
