// Positions as text, which a teacher can keep and edit.
import ./board { Board }
import ./captions
import ./exercise { Exercise }
import ./points { Point, Points, column_of, point_at, row_of }

// A position, with its wall, may reach column f and row 5. These decide what a teacher's file may
// hold, and the size of every picture.
pub const max_width = 6
pub const max_height = 5

// Stones as they're written down. They needn't make a problem, or even obey the rules.
pub data Position {
  board: Board = Board { black: Points {}, white: Points {} },
  marked: Points = Points {},
  is_too_large: Bool = false,  // There were more stones, too far out to keep.
}

pub fn Position.of(exercise: Exercise) -> Position {
  Position { board: exercise.problem.board, marked: exercise.problem.marked() }
}

fn Position.symbol_at(self, point: Point) -> u8 {
  if @marked.has(point) { return 'T' }
  if @board.white.has(point) { return 'O' }
  if @board.black.has(point) { 'X' } else { '.' }
}

// The smallest rectangle from the corner that holds the stones.
fn Position.rows(self) -> Text {
  stones = @board.empty().complement().list()
  last_column = stones.map(column_of).max() else return ""
  last_row = stones.map(row_of).max() else return ""

  var rows = ""
  for row in 0..=last_row {
    for column in 0..=last_column { rows.push(@symbol_at(point_at(column, row))) }
    rows.push('\n')
  }

  rows
}

// A sheet's problems, each under its heading.
pub fn write(exercises: [Exercise]) -> Text {
  var text = ""
  for index, exercise in exercises {
    text.add("# {index + 1}. {captions.task(exercise.problem)}\n{Position.of(exercise).rows()}\n")
  }

  text
}

pub data WrongCharacter { line_number: Int }
pub data WrongLineEnd { line_number: Int }

fn is_symbol(byte: u8) -> Bool { byte is 'X' | 'O' | 'T' | '.' }

fn Position.put(edit self, column: Size, row: Size, symbol: u8) {
  if symbol == '.' { return }
  if column >= max_width or row >= max_height {
    @is_too_large = true
    return
  }

  stone = Points.only(point_at(column, row))
  if symbol == 'T' { @marked = @marked.plus(stone) }
  if symbol == 'X' {
    @board.black = @board.black.plus(stone)
  } else {
    @board.white = @board.white.plus(stone)
  }
}

// Some editors start a file with this, unseen, and joining files leaves it in the middle.
const byte_order_mark = "\u{feff}"

// A line ends at a carriage return, or at a line feed with any carriage returns just before it.
fn lines_of(file: [u8]) -> List<[u8]> {
  file.split('\n').list().flat_map(part => {
    last = part.find_last_where(byte => byte != '\r') else -1
    part[..last + 1].split('\r').list()
  })
}

// Whether an editor may show a row on a line of its own, after one of Unicode's other line ends.
fn hides_a_row(comment: [u8]) -> Bool {
  var shown = copy comment
  for end in ["\u{b}", "\u{c}", "\u{85}", "\u{2028}", "\u{2029}"] {
    shown = shown.replace(end, "\n")
  }

  shown.split('\n').any(line => not line.is_empty() and line.all(is_symbol))
}

// Takes bytes, so that a comment may be in any encoding.
pub fn read(file: [u8]) -> List<Position> {
  var positions = List<Position>(), row = 0
  for index, line in lines_of(file) {
    symbols = line.replace(byte_order_mark, " ").filter(symbol => symbol != ' ')
    if symbols.starts_with("#") {
      if hides_a_row(symbols) { fail WrongLineEnd { line_number: index + 1 } }
      continue
    }

    if symbols.is_empty() {
      row = 0
      continue
    }

    if row == 0 { positions.push(Position {}) }
    for column, symbol in symbols {
      if not is_symbol(symbol) { fail WrongCharacter { line_number: index + 1 } }
      positions[positions.size - 1].put(column, row, symbol)
    }

    row += 1
  }

  positions
}
