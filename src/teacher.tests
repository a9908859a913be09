// Checks a finished sheet as a teacher would. It knows only what's drawn there, and reads ahead by
// the plain model of go.
import ./model { Game, Grid }
import ./page
import ./reader { Picture }

// One move of a line, with the board as it was before that and before the move before.
data Step { previous: Grid, before: Grid, move: Int?, after: Grid }

// Plays a line's numbered stones from the problem's position. A number that's missing is a pass.
fn steps_of(problem: Picture, diagrams: [Picture], move_count: Int) -> List<Step> {
  var steps = List<Step>(), previous = problem.solid, now = problem.solid
  stones = Map.of_pairs(diagrams.flat_map(diagram => diagram.numbers))
  expect stones.size == diagrams.sum(diagram => diagram.numbers.size)
  expect stones.all((number, _) => 1 <= number <= move_count)
  for number in 1..=move_count {
    move: Int? = stones.get(number)
    after = now.play(if number % 2 == 1 { 'X' } else { 'O' }, move) else panic("an illegal move")
    expect move is none or after != previous
    steps.push(Step { previous, before: now, move, after })
    previous = replace(edit now, after)
  }

  // Each diagram takes up where the last one left off.
  var shown = problem.solid
  for diagram in diagrams {
    expect diagram.obeys_the_rules()
      and diagram.start() == shown
      and diagram.marked == problem.marked
    shown = diagram.solid
  }

  expect shown == now
  steps
}

fn in_words(count: Int, noun: Str) -> Text {
  number = ["one", "two", "three", "four", "five", "six", "seven"].get(count - 1)
  "{number else "{count}"} {noun}{if count > 1 { "s" } else { "" }}"
}

// What the caption should say of the move with this number.
fn sentence(problem: Picture, key: Int?, steps: [Step], number: Int) -> Text {
  Step { before, move, after, .. } = steps[number - 1]
  (color, opponent) = if number % 2 == 1 { ("Black", u8('O')) } else { ("White", u8('X')) }
  name = "{color} {number}"
  point = move else return "{name} is a pass."
  if after.cells[problem.marked[0]] != 'O' { return "{name} captures the group." }

  taken = before.points(opponent).count() - after.points(opponent).count()
  if taken > 0 { return "{name} takes {in_words(taken, "stone")}." }
  if color == "White" {
    is_vital = number == 2 and move == key
    return if is_vital { "{name} gets the vital point." } else { "White answers at {number}." }
  }

  is_lost = steps[number..].any(later => later.after.cells[point] != 'X')
  if is_lost and steps[0].move == key { return "{name} is a sacrifice." }
  target = problem.marked[0]
  if before.liberty_count(target) > 1 and after.liberty_count(target) == 1 {
    return "{name} is atari."
  }

  if number == 1 { "Black starts at 1." } else { "Black goes on at {number}." }
}

fn story(problem: Picture, key: Int?, steps: [Step]) -> List<Text> {
  List.filled_by(steps.size, at => sentence(problem, key, steps, at + 1))
}

// Returns the first move.
fn check_solution(game: Game, problem: Picture, diagrams: [Picture], limit: Int) -> Int? {
  steps = steps_of(problem, diagrams, 2 * limit - 1)
  expect game.winning_starts(problem.solid, limit) == [steps[0].move]
  for at, step in steps {
    left = limit - (at + 1) / 2
    expect problem.marked.all(point => step.before.cells[point] == 'O')
    if at % 2 == 0 {
      expect game.wins(step.previous, step.before, step.move, left)
      continue
    }

    // White holds out as long as can be, and passes only if no stone would, short of a ko.
    expect not game.can_win(step.before, step.after, left - 1)
    if step.move is not none { continue }
    for move in game.moves {
      after = step.before.play_without_ko('O', move) else continue
      expect move is none or game.can_win_barring('O', after, left - 1)
    }
  }

  expect problem.marked.all(point => steps[steps.size - 1].after.cells[point] == '.')
  expect diagrams.all(diagram => diagram.tinted.is_empty())
  expect diagrams.flat_map(diagram => diagram.caption) == story(problem, steps[0].move, steps)
  steps[0].move
}

// Once White is safe, the blue covers two or more whole areas that White surrounds. Returns the
// caption's sentence about them, if there should be one.
fn check_eyes(game: Game, diagram: Picture) -> List<Text> {
  if not game.is_safe_forever(diagram.solid) {
    expect diagram.tinted.is_empty()
    return []
  }

  eyes = Set.of(diagram.tinted.map(point => diagram.solid.area_at(point)))
  expect eyes.size >= 2 and eyes.keys().flat_map(eye => eye).sorted() == diagram.tinted
  expect diagram.tinted.all(point => diagram.solid.cells[point] != 'O' and game.moves.has(point))
  ["White lives with {in_words(eyes.size, "eye")}."]
}

fn numbers_in(diagram: Picture) -> List<Int> { diagram.numbers.map(((number, _)) => number) }

// Returns the wrong move.
fn check_try(game: Game, problem: Picture, key: Int?, diagrams: [Picture]) -> Int? {
  last_number = diagrams.flat_map(numbers_in).max() else panic("no stone is tried")
  steps = steps_of(problem, diagrams, last_number.round_up(2))
  expect steps.size <= 6 and game.is_safe_forever(diagrams[diagrams.size - 1].solid)

  // Each white move holds against any black one, and no other would make the eyes sooner.
  for at in 1..steps.size by 2 {
    expect game.lives_with(steps[at].before, steps[at].move, (steps.size - at + 1) / 2)
    expect not game.can_live(steps[at].before, (steps.size - at - 1) / 2)
  }

  // Each caption tells the moves from its diagram's first stone up to the next one's.
  var untold = story(problem, key, steps)
  for diagram in diagrams.reversed() {
    first = numbers_in(diagram).min() else panic("the diagram has no numbered stone")
    expect diagram.caption == untold.split_off(first - 1) + check_eyes(game, diagram)
  }

  expect untold.is_empty()
  steps[0].move
}

// What the wall shuts in with White's stones, with every other point filled in black.
fn without_outside(start: Grid) -> Grid {
  var inside = start
  for at in start.room().joined_to(start.points('O')).complement().list() { inside.cells[at] = 'X' }
  inside
}

fn mirrored(grid: Grid) -> Grid {
  var image = grid
  for at, cell in grid.cells { image.cells[at % 8 * 8 + at / 8] = cell }
  image
}

// What a sheet turned out to have, so that a test can tell that it tried the hard cases.
pub data Findings { limits: List<Int> = [], long_answer_count: Int = 0, pass_count: Int = 0 }

// More is asked of a seeded sheet than of one from a file.
pub fn check(svg: Str, is_seeded: Bool = true) -> Findings {
  expect page.read(svg).is_tidy()
  var findings = Findings {}, seen = Set<Grid>()
  sections = reader.sections(svg)
  count = sections.size / 2
  expect sections.map(section => section.number) == List.filled_by(2 * count, at => at % count + 1)
  for at, question in sections[..count] {
    answer = sections[count + at]
    [problem] = question.pictures else panic("a problem has one picture")
    start = problem.solid
    expect start.is_legal() and problem.numbers.is_empty() and problem.tinted.is_empty()
    expect problem.marked == start.white_group_at(problem.marked[0])
    expect answer.limit == question.limit

    // A problem isn't made new by a mirror, or by a wall of another shape.
    inside = without_outside(start)
    expect not seen.has(inside) and not seen.has(mirrored(inside))
    seen.add(inside)

    game = model.game(start.room(), problem.marked[0])
    key = check_solution(game, problem, answer.pictures, question.limit)
    tries = answer.tries.map(diagrams => check_try(game, problem, key, diagrams))

    // Every other legal stone is tried once, starting with those that leave the fewest liberties.
    var wrong = game.moves.filter(
      move => move is not none and move != key and start.play('X', move) is not none
    )
    wrong.sort_by(move => (start.play('X', move) else start).liberty_count(problem.marked[0]))
    expect tries == wrong
    if is_seeded {
      expect problem.marked.size >= 2 and tries.size >= 2
      expect answer.tries.all(diagrams => diagrams.size == 1)
    }

    findings.limits.push(question.limit)
    findings.long_answer_count += answer.tries.count(
      diagrams => diagrams.flat_map(numbers_in).size > 2
    )
    findings.pass_count += 2 * question.limit
      - 1
      - answer.pictures.sum(diagram => diagram.numbers.size)
  }

  findings
}
