// The words above a problem, and under the diagrams.
import ./life
import ./line { Diagram, Line, Turn }
import ./problem { Problem }

pub fn task(problem: Problem) -> Text { "Capture in {problem.limit.with_noun("move", "moves")}" }

const number_words: List<Text> = ["no", "one", "two", "three", "four", "five", "six", "seven"]

fn counted(count: Int, noun: Str) -> Text {
  number: Text = if count < number_words.size { number_words[count] } else { "{count}" }
  if count == 1 { "{number} {noun}" } else { "{number} {noun}s" }
}

// Says the most important thing that's true of a move.
fn sentence(problem: Problem, line: Line, turn: Turn) -> Text {
  name = "{turn.color.title} {turn.number}"
  if turn.move is :pass { return "{name} is a pass." }
  if problem.fight.is_won(turn.after) { return "{name} captures the group." }
  if not turn.captured().is_empty() {
    return "{name} takes {counted(turn.captured().count(), "stone")}."
  }

  if turn.color is :white {
    is_key = turn.number == 2 and turn.move == :stone(problem.key)
    return if is_key { "{name} gets the vital point." } else { "White answers at {turn.number}." }
  }

  if problem.fight.is_won(line.board) and line.sacrifices().has(turn) {
    return "{name} is a sacrifice."
  }

  if is_atari(problem, turn) { return "{name} is atari." }
  if turn.number == 1 { "Black starts at 1." } else { "Black goes on at {turn.number}." }
}

// Whether the move brings the marked stones down to their last liberty.
fn is_atari(problem: Problem, turn: Turn) -> Bool {
  problem.fight.liberty_count(turn.before) > 1 and problem.fight.liberty_count(turn.after) == 1
}

// A sentence for each move in one of the line's diagrams, and another if White ends up alive.
pub fn caption(problem: Problem, line: Line, diagram: Diagram) -> List<Text> {
  var sentences = diagram.turns.map(turn => sentence(problem, line, turn))
  if life.eyes(diagram.after(), problem.fight.target) is some(eyes) {
    sentences.push("White lives with {counted(eyes.size, "eye")}.")
  }

  sentences
}
