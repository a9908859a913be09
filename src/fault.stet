// What can be wrong with a teacher's position.
import ./board { Move }
import ./points { column_of, row_of }

// These are looked for in this order.
pub type Fault =
  | too_large
  | no_liberty
  | wrong_marks
  | unsafe_wall
  | too_open
  | no_capture
  | ko_in_capture
  | several_starts(List<Move>)
  | no_escape(tries: List<Move>)
  | ko_in_answer
  | same_as(number: Int)

// The corner is a1, with b1 to its right.
pub fn name_of(move: Move) -> Text {
  :stone(point) = move else return "pass"
  "{Char(u8('a') + u8(column_of(point)))}{row_of(point) + 1}"
}

fn names_of(moves: [Move]) -> Text { moves.map(name_of).sorted().join(" ") }

pub fn Fault.words(self) -> Text {
  match self {
    :too_large => "too large"
    :no_liberty => "a group has no liberty"
    :wrong_marks => "mark one whole group"
    :unsafe_wall => "unsafe wall"
    :too_open => "too open"
    :no_capture => "no capture"
    :ko_in_capture | :ko_in_answer => "depends on a ko"
    :several_starts(starts) => "several starts: {names_of(starts)}"
    :no_escape(tries) => "no escape after {names_of(tries)}"
    :same_as(number) => "same as {number}"
  }
}
