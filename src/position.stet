// Positions as text, which a teacher can keep and edit.
import ./board { Board }
import ./captions
import ./exercise { Exercise }
import ./points { Point, Points, column_of, point_at, row_of }

// Stones as they're written down. They needn't make a problem, or even obey the rules.
pub data Position { board: Board, marked: Points }

pub fn Position.of(exercise: Exercise) -> Position {
  Position { board: exercise.problem.board, marked: exercise.problem.marked() }
}

fn Position.symbol_at(self, point: Point) -> u8 {
  if @marked.has(point) { return 'T' }
  if @board.white.has(point) { return 'O' }
  if @board.black.has(point) { 'X' } else { '.' }
}

// The smallest rectangle from the corner that holds the stones.
fn Position.rows(self) -> Text {
  stones = @board.empty().complement().list()
  last_column = stones.map(column_of).max() else return ""
  last_row = stones.map(row_of).max() else return ""

  var rows = ""
  for row in 0..=last_row {
    for column in 0..=last_column { rows.push(@symbol_at(point_at(column, row))) }
    rows.push('\n')
  }

  rows
}

// A sheet's problems, each under its heading.
pub fn write(exercises: [Exercise]) -> Text {
  var text = ""
  for index, exercise in exercises {
    text.add("# {index + 1}. {captions.task(exercise.problem)}\n{Position.of(exercise).rows()}\n")
  }

  text
}
