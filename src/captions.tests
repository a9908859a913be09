import ./samples

fn story(problem: Problem, line: Line) -> List<Text> {
  line.diagrams().map(diagram => caption(problem, line, diagram).join(" "))
}

test "a snapback is told as a sacrifice" {
  exercise = samples.snapback()
  expect story(exercise.problem, exercise.solution)
    == ["Black 1 is a sacrifice. White 2 takes one stone.", "Black 3 captures the group."]
}

test "a stone that's lost in a wrong try isn't called a sacrifice" {
  exercise = samples.exercise(samples.three_in_a_row, 4)
  expect story(exercise.problem, exercise.refutations[0])
    == ["Black starts at 1. White 2 takes one stone. White lives with two eyes."]
}

test "a pass is mentioned, since no stone shows it" {
  exercise = samples.exercise(samples.three_in_a_row, 4)
  expect story(exercise.problem, exercise.solution)[0].contains("White 2 is a pass.")
}

expect counted(12, "stone") == "12 stones"
