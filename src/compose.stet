// Chooses a sheet's exercises from many random corners.
import parallel
import random { Rng }
import ./corner
import ./exercise { Exercise }
import ./problem { MoveCount, Problem }
import ./repeats { all_differ, mirrored, repeats_any, repeats_any_by_rule }

pub data RanOut { made: Int }

// How many random corners to try for each exercise, before settling for the best or giving up.
pub data Effort { corners_per_batch: Size, max_batches: Size }

// Only about one corner in 200,000 is a two-move sacrifice, and this allows for that. Both
// numbers decide which problems a seed gives, so they can't be tuned (see test/same_problems.txt).
pub const full_effort = Effort { corners_per_batch: 50_000, max_batches: 40 }

fn candidate(seed: u64, index: Int, limit: MoveCount) -> Exercise? {
  claim if result is some(found) { found.problem.limit == limit }

  var rng = random.stream(seed, index)
  arranged = try corner.arrange(edit rng)

  // A black move fills one liberty at most, so this saves a hopeless search.
  if arranged.fight.liberty_count(arranged.board) > limit { return none }

  found = try Exercise.of(try Problem.of(arranged.fight, arranged.board, limit))
  if suits_beginners(found) { found } else { none }
}

// There has to be a real choice, and each wrong one has to fail in a single picture.
fn suits_beginners(exercise: Exercise) -> Bool {
  exercise.refutations.size >= 2 and exercise.refutations.all(line => line.diagrams().size == 1)
}

// How good an exercise is to teach with. It's coarse, so that chance settles the many ties.
fn appeal(exercise: Exercise) -> Int {
  solution = exercise.solution
  merits = [
    solution.sacrifices().any(turn => turn.number == 1),  // The very first stone is given up.
    solution.turns[0].captured().is_empty(),              // The start isn't an obvious capture.
    solution.turns.all(turn => turn.move is :stone(_)),   // White fights to the end.
    exercise.problem.board.white.groups().size <= 3,      // The corner isn't cluttered.
  ]

  merits.count(merit => merit)
}

// Whether two solutions are played on the same points, so that one would give the other away.
fn is_same_idea(a: Exercise, b: Exercise) -> Bool {
  ours = a.solution.turns.map(turn => turn.placed())
  theirs = b.solution.turns.map(turn => turn.placed())
  ours == theirs or ours == theirs.map(mirrored)
}

// A sacrifice counts most, and then an idea that isn't on the sheet yet.
data Rank { has_sacrifice: Bool, is_new_idea: Bool, appeal: Int }

Rank is Ordered

fn rank(exercise: Exercise, chosen: [Exercise]) -> Rank {
  Rank {
    has_sacrifice: not exercise.solution.sacrifices().is_empty(),
    is_new_idea: not chosen.any(other => is_same_idea(exercise, other)),
    appeal: appeal(exercise),
  }
}

// Searches batches of corners until one has a new sacrifice, and returns the best that it saw.
pub fn next_exercise(
  edit rng: Rng,
  effort: Effort,
  limit: MoveCount,
  chosen: [Exercise],
  used: [Exercise] = [],
) -> Exercise? {
  claim if result is some(found) {
    found.problem.limit == limit
      and not repeats_any_by_rule(found, chosen)
      and not repeats_any_by_rule(found, used)
  }

  var best: Exercise? = none
  for _ in 0..effort.max_batches {
    seed = rng.next()
    batch = parallel.filled_by(effort.corners_per_batch, index => candidate(seed, index, limit))
    for attempt in batch {
      found = attempt else continue
      if repeats_any(found, chosen) { continue }
      if best is some(rival) and rank(found, chosen) <= rank(rival, chosen) { continue }

      // This comes last, since years of sheets may be used.
      if repeats_any(found, used) { continue }
      best = found
    }

    // A single move leaves no time for a sacrifice.
    top = best.map(exercise => rank(exercise, chosen)) else continue
    if top.is_new_idea and (top.has_sacrifice or limit == 1) { break }
  }

  best
}

// Makes exercises of the lengths that `limit_of` gives for their indexes, with no position twice.
pub fn compose(
  seed: Int,
  count: Int,
  effort: Effort,
  limit_of: fn(Int) -> MoveCount,
) -> List<Exercise> {
  claim if succeeds { result.size == max(count, 0) and all_differ(result) }
  claim if succeeds {
    every at, exercise in result { exercise.problem.limit == limit_of(at) }
  }

  var rng = random.new(seed), chosen = List<Exercise>()
  for made in 0..count {
    exercise = next_exercise(edit rng, effort, limit_of(made), chosen) else fail RanOut { made }
    chosen.push(exercise)
  }

  chosen
}
