// When two problems are the same. A name that ends in `by_rule` states the rule, for claims, and
// the function without that ending is the code that's proved to meet it.
import ./exercise { Exercise }
import ./points { Points, column_of, point_at, row_of, same_points_are_equal }
import ./problem { Problem }

// Reflects points in the diagonal through the corner.
pub fn mirrored(set: Points) -> Points {
  claim every point in 0..64 { result.has(point) == set.has(8 * (point % 8) + point / 8) }

  Points.of(set.list().map(point => point_at(row_of(point), column_of(point))))
}

// Whether two exercises set the same problem, even mirrored. To be new, one has to differ from the
// other where White is shut in. The shape of the wall makes no difference to a pupil.
pub spec fn is_repeat_by_rule(a: Exercise, b: Exercise) -> Bool {
  opaque
  is_alike_by_rule(a.problem, b.problem, false) or is_alike_by_rule(a.problem, b.problem, true)
}

spec fn is_alike_by_rule(a: Problem, b: Problem, is_mirrored: Bool) -> Bool {
  every point in 0..64 {
    other = if is_mirrored { 8 * (point % 8) + point / 8 } else { point }
    if a.arena().has(point) or b.arena().has(other) {
      a.board.black.has(point) == b.board.black.has(other)
        and a.board.white.has(point) == b.board.white.has(other)
    }
  }
}

pub proof fn repeat_is_mutual(a: Exercise, b: Exercise) {
  claim is_repeat_by_rule(a, b) == is_repeat_by_rule(b, a)
}

// Whether the stones are the same all over both arenas, with `b` as it is or mirrored.
fn is_alike(a: Problem, b: Problem, is_mirrored: Bool) -> Bool {
  claim result == is_alike_by_rule(a, b, is_mirrored)

  white = if is_mirrored { mirrored(b.board.white) } else { b.board.white }
  proof same_points_are_equal(a.board.white, white)
  if a.board.white != white { return false }

  black = if is_mirrored { mirrored(b.board.black) } else { b.board.black }
  arena = a.arena().plus(if is_mirrored { mirrored(b.arena()) } else { b.arena() })
  proof same_points_are_equal(a.board.black.among(arena), black.among(arena))
  a.board.black.among(arena) == black.among(arena)
}

pub fn is_repeat(a: Exercise, b: Exercise) -> Bool {
  claim result == is_repeat_by_rule(a, b)

  is_alike(a.problem, b.problem, is_mirrored: false)
    or is_alike(a.problem, b.problem, is_mirrored: true)
}

pub spec fn repeats_any_by_rule(exercise: Exercise, others: [Exercise]) -> Bool {
  any other in others { is_repeat_by_rule(exercise, other) }
}

pub fn repeats_any(exercise: Exercise, others: [Exercise]) -> Bool {
  claim result == repeats_any_by_rule(exercise, others)

  others.any(other => is_repeat(exercise, other))
}

pub spec fn all_differ(exercises: [Exercise]) -> Bool {
  every at, exercise in exercises {
    every earlier in exercises[..at] { not is_repeat_by_rule(exercise, earlier) }
  }
}
