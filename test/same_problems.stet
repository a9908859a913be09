// Checks that the same options still give the problems and answers in same_problems.txt, since
// teachers hold handouts that were made with them. It draws nothing, so the drawing can change.
import cli
import /src/compose
import /src/exercise { Exercise }
import /src/line { Line }
import /src/points { Point, column_of, point_at, row_of, side }
import /src/problem { MoveCount, Problem }
import /src/recipe { ProblemCount, Recipe }

const record: [u8] = embed "same_problems.txt"

data Options { seed: Int, count: ProblemCount, moves: MoveCount? }

Options is cli.Cli {}

fn symbol_at(problem: Problem, point: Point) -> Str {
  if problem.marked().has(point) { return "@" }
  if problem.board.white.has(point) { return "O" }
  if problem.board.black.has(point) { "X" } else { "." }
}

fn position(problem: Problem) -> Text {
  rows = List.filled_by(side, row => {
    symbols = List.filled_by(side, column => symbol_at(problem, point_at(column, row))).join("")
    "{symbols.trim_end_chars(".")}"
  })

  "{rows.join(" ").trim()}"
}

fn move_names(line: Line) -> Text {
  names = line.turns.map(turn => match turn.move {
    :stone(point) => "{Char(u8('a') + u8(column_of(point)))}{row_of(point) + 1}"
    :pass => "pass"
  })

  names.join(" ")
}

fn entry(exercise: Exercise) -> Text {
  tries = exercise.refutations.map(move_names).join(", ")
  "{position(exercise.problem)} | {move_names(exercise.solution)} | {tries}"
}

// Prints the sheet as it's made now, if that isn't how it's recorded.
fn is_unchanged(recorded: Str) -> Bool {
  options = recorded.cut('\n').0
  Options { seed, count, moves } = cli.parse<Options>("same_problems", options.words().list())
  recipe = Recipe { seed, count, moves }
  made = "{options}\n{recipe.exercises(compose.full_effort).map(entry).join("\n")}"
  if made != recorded { Console.print("{made}\n") }
  made == recorded
}

fn main() -> u8 {
  text = record.utf8() else panic("the record is text")

  // The first paragraph says how to read the rest.
  sheets = text.trim().split_text("\n\n").list()[1..]
  changed = sheets.count(sheet => not is_unchanged(sheet))
  if changed == 0 { return 0 }

  Log.line("{changed} of {sheets.size} sheets differ from test/same_problems.txt")
  1
}
