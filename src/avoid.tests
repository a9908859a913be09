import ./repeats { is_repeat }
import ./samples { short_search }

test "just the used problems are replaced, by new ones of the same length" (
  seed: Int,
  are_used: [Bool; 4],
) {
  set_time_limit(120s)
  plain = compose.compose(seed, 4, short_search, index => [2, 4, 4, 5][index])
  var used = List<Exercise>()
  for at, exercise in plain {
    if are_used[at] { used.push(exercise) }
  }

  // The second time, the first replacements are used too, though the search meets them again.
  for _ in 0..2 {
    made = replace_used(seed, plain, short_search, used)
    expect made.map(exercise => exercise.problem.limit) == [2, 4, 4, 5]
    for at, exercise in made {
      expect (exercise == plain[at]) == not are_used[at]
      expect not used.any(other => is_repeat(exercise, other))
      expect made.count(other => is_repeat(exercise, other)) == 1
    }

    used.extend(made.filter(exercise => not plain.has(exercise)))
  }
}

test "a replacement isn't a problem from further down the sheet" {
  first = samples.exercise(samples.three_in_a_row, 4)
  replacement = replace_used(1, [first], short_search, used: [first])[0]
  made = replace_used(1, [first, replacement], short_search, used: [first])
  expect made[1] == replacement and not is_repeat(made[0], replacement)
}

test "a used problem isn't kept for want of a replacement" {
  sheet = [samples.snapback(), samples.exercise(samples.three_in_a_row, 4)]
  mirror = samples.exercise(samples.three_in_a_column, 4)
  hopeless = Effort { corners_per_batch: 1, max_batches: 1 }
  expect replace_used(1, sheet, hopeless, used: [mirror]) fails NoReplacement { number: 2 }
  expect replace_used(1, sheet, hopeless, used: []) == sheet
}
