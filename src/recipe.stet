// The options that choose a sheet's problems.
import ./avoid
import ./compose { Effort }
import ./exercise { Exercise }
import ./problem { MoveCount }
import ./repeats

pub type ProblemCount = Int where it >= 1

// This is printed at the foot of a sheet, so that a teacher can make the other part later.
pub data Recipe { seed: Int, count: ProblemCount, moves: MoveCount? = none }

// The options as a teacher would type them.
pub fn Recipe.options(self) -> Text {
  var options = "--seed {@seed} --count {@count}"
  if @moves is some(moves) { options.add(" --moves {moves}") }
  options
}

// Unless a length is asked for, each third of the sheet is a move longer than the last.
fn Recipe.limit_of(self, index: Int) -> MoveCount { @moves else (2 + 3 * index / @count) }

// This uses no port, so nothing that's missing from the foot can sway the choice.
pub fn Recipe.exercises(self, effort: Effort, used: [Exercise] = []) -> List<Exercise>
    uses nothing {
  claim if succeeds {
    result.size == @count
      and repeats.all_differ(result)
      and every exercise in result { not repeats.repeats_any_by_rule(exercise, used) }
  }

  // Each problem has the place and length of one on the usual sheet, and is that one unless it's
  // used.
  claim before compose.compose(seed, count, given, _) {
    seed == @seed and count == @count and given == effort
  }

  claim if succeeds {
    last compose.compose returned usual
      and usual.size == result.size
      and every at, exercise in result {
        usual[at].problem.limit == @limit_of(at) and avoid.takes_place_of(exercise, usual[at], used)
      }
  }

  usual = compose.compose(@seed, @count, effort, index => @limit_of(index))
  avoid.replace_used(@seed, usual, effort, used)
}
