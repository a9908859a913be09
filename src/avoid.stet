// What happens to the problems that the club has had. A seeded sheet's are replaced, and a
// teacher's are left out.
import random
import ./compose { Effort, next_exercise }
import ./exercise { Exercise }
import ./repeats {
  all_differ, is_repeat_by_rule, repeat_is_mutual, repeats_any, repeats_any_by_rule,
}

pub data NoReplacement { number: Int }

// Whether `now` may stand where `before` did.
pub spec fn takes_place_of(now: Exercise, before: Exercise, used: [Exercise]) -> Bool {
  not repeats_any_by_rule(now, used)
    and now.problem.limit == before.problem.limit
    and (now == before or repeats_any_by_rule(before, used))
}

// Gives each used problem's place to a new one of the same length, and leaves the others alone.
pub fn replace_used(
  seed: Int,
  exercises: [Exercise],
  effort: Effort,
  used: [Exercise],
) -> List<Exercise> {
  claim if succeeds {
    result.size == exercises.size
      and every at, exercise in result { takes_place_of(exercise, exercises[at], used) }
  }

  claim if succeeds and all_differ(exercises) { all_differ(result) }
  claim if fails {
    any exercise in exercises { repeats_any_by_rule(exercise, used) }
  }

  var chosen = copy exercises
  for at, exercise in exercises {
    if not repeats_any(exercise, used) { continue }

    // Stream 0 chose the sheet itself.
    var rng = random.stream(seed, at + 1)
    found = next_exercise(edit rng, effort, exercise.problem.limit, chosen, used)
      else fail NoReplacement { number: at + 1 }
    prove every other in chosen { not is_repeat_by_rule(other, found) } by {
      repeat_is_mutual(other, found)
    }

    chosen[at] = found
  }

  chosen
}

pub fn without_used(exercises: [Exercise], used: [Exercise]) -> List<Exercise> {
  claim result == exercises.filter(exercise => not repeats_any_by_rule(exercise, used))

  exercises.filter(exercise => not repeats_any(exercise, used))
}
