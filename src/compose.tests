import crc
import ./avoid { replace_used }
import ./line { Line }
import ./model { Grid }
import ./points { Points }
import ./samples { short_search }

// Plays the line again by the model's rules, and returns where it ends.
fn replay(start: Grid, line: Line) -> Grid {
  var now = start, previous = start
  for at, turn in line.turns {
    move: Int? = if turn.move is :stone(point) { point } else { none }
    next = now.play(if at % 2 == 0 { 'X' } else { 'O' }, move) else panic("an illegal move")
    expect next.board() == turn.after
    expect move is none or next != previous
    previous = replace(edit now, next)
  }

  now
}

test "the model agrees with every answer" {
  set_time_limit(120s)
  exercises = compose(each(1, 2), 4, full_effort, index => index + 1)
  expect exercises.map(exercise => exercise.problem.limit) == [1, 2, 3, 4]
  for exercise in exercises {
    problem = exercise.problem
    start = model.grid_of(problem.board)
    game = model.game(problem.fight.room, problem.fight.target)
    expect start.is_legal() and game.winning_starts(start, problem.limit) == [problem.key]

    solution = exercise.solution
    expect solution.turns[0].move == :stone(problem.key)
    expect solution.turns.size == 2 * problem.limit - 1
    expect problem.marked().is_within(replay(start, solution).points('.'))
    expect solution.sacrifices().is_empty() == (problem.limit == 1)

    tries =
      problem.fight.room.list().filter(at => at != problem.key and start.play('X', at) is not none)
    expect exercise.refutations.flat_map(line => line.turns[0].placed().list()).sorted() == tries
    for line in exercise.refutations {
      expect game.is_safe_forever(replay(start, line))
      expect line.diagrams().size == 1
    }
  }
}

test "playing outside the wall changes nothing" {
  set_time_limit(120s)
  limit = each(2, 3)
  problem = compose(3, 1, full_effort, _ => limit)[0].problem
  anywhere = model.game(Points {}.complement(), problem.fight.target)
  expect anywhere.winning_starts(model.grid_of(problem.board), problem.limit) == [problem.key]
}

test "a problem needs at least two wrong tries" {
  no_try = samples.exercise(".OX.TX O.TTTX XXXXXX", 2)
  one_try = samples.exercise("..TTTX OOXXXX .OX OOX XXX", 1)
  two_tries = samples.exercise(samples.three_in_a_row, 4)
  exercises = [no_try, one_try, two_tries]
  expect exercises.map(exercise => exercise.refutations.size) == [0, 1, 2]
  expect exercises.map(suits_beginners) == [false, false, true]
}

test "a problem is left out if even one wrong try needs a second diagram" {
  exercise = samples.exercise("XXOX O.OX ..OX TTXX XXXX", 2)
  expect exercise.refutations.map(line => line.diagrams().size) == [1, 2]
  expect not suits_beginners(exercise)
}

test "a mirror image counts as the same idea" {
  across = samples.exercise(samples.three_in_a_row, 4)
  down = samples.exercise(samples.three_in_a_column, 4)
  bent = samples.exercise(samples.bent_three, 4)
  expect is_same_idea(across, down) and not is_same_idea(across, bent)
}

test "a position that's on the sheet isn't chosen again, even if there's nothing else" {
  // Each call looks at the same few corners, so the problems among them are used up one by one.
  one_batch = Effort { corners_per_batch: 500, max_batches: 1 }
  var chosen = List<Exercise>()
  loop {
    var rng = random.new(1)
    found = next_exercise(edit rng, one_batch, 4, chosen) else break
    expect not chosen.any(other => other.problem.board == found.problem.board)
    chosen.push(found)
  }

  expect chosen.size >= 2
}

test "a sacrifice outranks everything else" {
  sacrifice = samples.exercise(samples.three_in_a_row, 4)
  plain = samples.exercise("..TX O.TX XTTX XXXX", 2)
  expect rank(sacrifice, chosen: [sacrifice]) > rank(plain, chosen: [sacrifice])
}

// The same options have to give the same problems in later versions. test/same_problems.txt has
// whole sheets, but a sheet keeps few of the corners that it tries, so it can miss an edit that
// only changes other seeds' sheets. The tests below fix each part of the choice. If one fails,
// printed handouts would get the wrong answers, so mend the code unless those sheets were wrong.

expect full_effort == Effort { corners_per_batch: 50_000, max_batches: 40 }

// Covers the stones, the marks and every move of the answers, all in order.
fn checksum(exercises: [Exercise]) -> u32 {
  var text = ""
  for exercise in exercises {
    problem = exercise.problem
    for stones in [problem.board.black, problem.board.white, problem.marked()] {
      text.add("{stones.list()}")
    }

    for line in [exercise.solution] + exercise.refutations {
      text.add("{line.turns.map(turn => turn.placed().list())}")
    }
  }

  crc.crc32(0, text)
}

test "the same corners give the same exercises as ever, and they rank the same" {
  set_time_limit(120s)
  (limit, count, expected) = each(
    (1, 118, 1033118187),
    (2, 406, 3290544050),
    (3, 655, 746885586),
    (4, 2826, 2971699914),
    (5, 740, 3322891321),
  )

  var pool = List<Exercise>()
  for index in 0..200_000 {
    if candidate(1, index, limit) is some(found) { pool.push(found) }
  }

  chosen = copy pool[..3]
  pool.sort_by(exercise => rank(exercise, chosen))
  expect pool.size == count
  expect checksum(pool) == expected
}

test "a long sheet is chosen as ever, even when it has to repeat an idea" {
  set_time_limit(120s)

  // A batch of this size holds only an exercise or two, so each step of the search has an effect.
  (limit, corners_per_batch, expected) = each(
    (1, 2500, 135780410),
    (2, 800, 4239234846),
    (3, 500, 95379288),
    (4, 100, 3658881338),
    (5, 500, 3239439780),
  )

  exercises = compose(1, 40, Effort { corners_per_batch, max_batches: 6 }, _ => limit)
  expect checksum(exercises) == expected

  // Five-move solutions are too varied to come twice, even among 150.
  expect exercises.any(a => exercises.count(b => is_same_idea(a, b)) > 1) == (limit < 5)
}

test "used problems are replaced as ever" {
  set_time_limit(120s)
  plain = compose(1, 15, short_search, index => index % 5 + 1)
  used = compose(2, 40, short_search, index => index % 5 + 1) + plain[3..13]
  expect checksum(replace_used(1, plain, short_search, used)) == 4119422526
}
