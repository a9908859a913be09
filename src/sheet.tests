import ./judge
import ./page
import ./position
import ./reader
import ./recipe { Recipe }
import ./samples { short_search, shorter_search }
import ./source { Files }
import ./teacher

fn sample_sheet(only: Part?) -> Text {
  draw(
    [samples.exercise(samples.three_in_a_row, 4)],
    Source { recipe: Recipe { seed: 7, count: 1 } },
    only,
  )
}

test "a sheet has the problem, its solution and each wrong try" {
  svg = sample_sheet(none)
  expect svg.contains(
    each("1. Capture in 4 moves", "Solution", "Wrong try A", "Wrong try B", "seed 7")
  )
  expect reader.pictures(svg).size == 1 + 3 + 2
  expect reader.pictures(svg).all(found => found.obeys_the_rules())
  expect svg.count("class=\"eye\"") == 4
}

test "every picture has triangles on the stones to capture, and on no others" {
  pictures = reader.pictures(
    draw([samples.snapback()], Source { recipe: Recipe { seed: 7, count: 1 } }, none)
  )
  expect pictures[0].solid.points('O').count() == 11
  for found in pictures { expect found.marked == [24, 25] }
}

test "the blue is on White's eyes, and only where White has lived" {
  expect reader.pictures(sample_sheet(none)).map(found => found.tinted)
    == [[], [], [], [], [0, 2], [0, 2]]
}

test "a teacher finds nothing wrong with a long sheet of any length of problem" {
  set_time_limit(120s)
  limit = each(1..=5)
  recipe = Recipe { seed: 1, count: 12, moves: limit }
  findings = teacher.check(draw(recipe.exercises(shorter_search), Source { recipe }, none))
  expect findings.limits == List.filled(12, limit)

  // The longest problems are the likeliest to have passes, and answers of several white moves.
  if limit == 5 {
    expect findings.long_answer_count >= 5 and findings.pass_count >= 5
  }
}

test "a problem doesn't come twice with another wall around it" {
  set_time_limit(120s)

  // Each of these seeds finds a problem inside two different walls, and with 2 it's mirrored too.
  recipe = Recipe { seed: each(2, 5), count: 24, moves: 3 }
  expect teacher.check(draw(recipe.exercises(shorter_search), Source { recipe }, none)).limits.size
    == 24
}

test "a teacher finds nothing wrong with a sheet from any seed" (seed: Int) {
  set_time_limit(120s)
  limit = seed.floor_mod(5) + 1
  recipe = Recipe { seed, count: 1, moves: limit }
  exercises = recipe.exercises(short_search)
  expect teacher.check(draw(exercises, Source { recipe }, none)).limits == [limit]
}

test "a teacher finds nothing wrong with positions that no seed would give" {
  set_time_limit(120s)

  // Each has the number of diagrams in its solution, and then in each wrong try.
  (picture, diagram_counts): (Str, List<Int>) = each(
    (samples.in_atari, [1]),
    ("X.TX XXTX TTTX T.TX XXXX", [4]),
    (".O.OXX OOXXTX XOOO.X XXXXXX", [1, 4]),
    ("O.T.OX .XTXOX TTT.OX XXXXXX", [4, 3, 1, 3]),
    // There are eight empty points.
    ("...XOX XTXOOX .XOO.X .O..OX XXXXXX", [1, 2, 3, 1, 1, 1, 1, 1]),
    (".XO.OX .XOOOX TTXX.X TTTT.X XXXXXX", [2, 2, 2, 1]),  // White is safe before a try ends.
    // White's most natural answer leads to a ko.
    (".OO.TX O...TX X.XOXX OOOOX XXXXX", [2, 1, 1, 1, 1]),
  )

  verdicts = judge.verdicts_on(position.read(samples.rows_of(picture)))
  exercises = judge.exercises_if_faultless(verdicts) else panic("the sample has no fault")
  svg = draw(exercises, Source { files: Files { from: "club.txt" } }, none)
  expect teacher.check(svg, is_seeded: false).limits.size == 1

  answer = reader.sections(svg)[1]
  expect [answer.pictures.size] + answer.tries.map(diagrams => diagrams.size) == diagram_counts
}

test "the pupils' part gives nothing away" {
  svg = sample_sheet(:problems)
  expect reader.pictures(svg).map(found => found.numbers.size) == [0]
  expect not svg.contains("Solution")
}

test "a fold line parts the problems from the answers, only when there are both" {
  boxes = page.read(sample_sheet(none)).boxes
  [fold] = boxes.filter(box => box.kind is :fold) else panic("the sheet has one fold line")
  expect boxes.filter(box => box.kind is :board).map(box => box.top > fold.top)
    == [false, true, true, true, true, true]

  part = page.read(sample_sheet(each(Part.all)))
  expect part.is_tidy() and not part.boxes.any(box => box.kind is :fold)
}

// What's recorded of old sheets is their exercises, so the drawing mustn't reorder or mirror those.
test "each part shows the exercises as they were given, and in that order" {
  recipe = Recipe { seed: 1, count: 6 }
  exercises = recipe.exercises(shorter_search).reversed()
  sections = reader.sections(draw(exercises, Source { recipe }, each(Part.all)))
  expect sections.map(section => section.pictures[0].start().board())
    == exercises.map(exercise => exercise.problem.board)
}

test "every sheet asks to be printed at the paper's width, straight after its title" {
  source = each(
    Source { recipe: Recipe { seed: 7, count: 1 } },
    Source { files: Files { from: "club.txt", avoid: "used.txt" } },
  )
  svg = draw([samples.snapback()], source, each(none, Part.problems, Part.answers))
  expect svg.lines()[2..5] == [
    "<title>Capture the Cornered Stones</title>",
    `<style>@media print { svg:root { width: 100%; height: auto } }</style>`,
    "<defs>",
  ]
}

test "the longest foot fits on the page" {
  recipe = Recipe { seed: Int.min_value(), count: Int.max_value(), moves: 5 }
  expect page.read(draw([samples.snapback()], Source { recipe }, none)).is_tidy()
}

test "the foot fits on the page, however long the file's name" {
  name = each("a", "W").repeat(each(60, 130, 255, 4095))
  svg = draw([samples.snapback()], Source { files: Files { from: name } }, none)
  expect page.read(svg).is_tidy() and reader.foot(svg) == "--from {name} --check 564519"
}

test "the answers can be drawn by themselves" {
  expect reader.pictures(sample_sheet(:answers)) == reader.pictures(sample_sheet(none))[1..]
}

test "a row is as tall as its tallest block, and wraps only when it's full" {
  blocks = [10, 30, 20, 5].map(height => Block { shapes: "", width: problem_width, height })
  expect flow(blocks[..3], problem_gap).height == 30
  expect flow(blocks, problem_gap).height == 35
  expect flow(blocks[..1], problem_gap).width == problem_width
}
