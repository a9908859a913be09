// Sheets of a seed's problems.
import server/scenarios { CommandResult, run_command }
import /src/compose { full_effort }
import /src/main { expect_refusal, with_impatient_search, with_tool }
import /src/reader
import /src/recipe { Recipe }
import /src/samples { seed_seven }
import /src/sheet
import /src/source { Source }
import /src/teacher

test "the usual sheet rises from two moves to four, and every picture is legal" with scenarios {
  set_time_limit(120s)
  with_tool(() => {
    run = run_command("--seed 1")
    expect run.exit_code == 0 and run.stderr == ""
    expect reader.foot(run.stdout) == "--seed 1 --count 6"
    for index, limit in [2, 2, 3, 3, 4, 4] {
      expect run.stdout.count("{index + 1}. Capture in {limit} moves") == 2
    }

    pictures = reader.pictures(run.stdout)
    expect pictures.count(picture => picture.numbers.is_empty()) == 6
    expect pictures.size >= 6 * 5
    for picture in pictures { expect picture.obeys_the_rules() }
    expect teacher.check(run.stdout).limits == [2, 2, 3, 3, 4, 4]
  })
}

test "the command draws what its recipe gives at full effort" with scenarios {
  recipe = Recipe { seed: -5, count: 2, moves: 3 }
  expected = sheet.draw(recipe.exercises(full_effort), Source { recipe }, none)
  with_tool(() => {
    expect run_command("--seed -5 --count 2 --moves 3").stdout == expected
  })
}

test "a sheet's problems can be given as text" with scenarios {
  set_time_limit(120s)
  with_tool(() => {
    expect run_command("--seed 7 --count 3 --text") == CommandResult { stdout: seed_seven }
  })
}

test "running out of problems is reported, and nothing is written" with scenarios {
  with_impatient_search(() => {
    expect_refusal(
      "-n 100 --moves 4 --seed 1",
      1,
      "cornered: ran out of new problems after 22, so ask for fewer\n",
    )

    // Asking for as many as it did find works.
    run = run_command("-n 22 --moves 4 --seed 1 --only problems")
    expect run.exit_code == 0 and reader.pictures(run.stdout).size == 22
  })
}
