// These tests run the real main on a simulated machine.
import server/scenarios { CommandResult, read_file, run_command, write_file }
import ./reader
import ./teacher

fn with_tool(scene: fn()) { scenarios.run(main, autostart: false, scene) }

test "the usual sheet rises from two moves to four, and every picture is legal" with scenarios {
  set_time_limit(120s)
  with_tool(() => {
    run = run_command("--seed 1")
    expect run.exit_code == 0 and run.stderr == ""
    for index, limit in [2, 2, 3, 3, 4, 4] {
      expect run.stdout.count("{index + 1}. Capture in {limit} moves") == 2
    }

    pictures = reader.pictures(run.stdout)
    expect pictures.count(picture => picture.numbers.is_empty()) == 6
    expect pictures.size >= 6 * 5
    for picture in pictures { expect picture.obeys_the_rules() }
    expect teacher.check(run.stdout).limits == [2, 2, 3, 3, 4, 4]
  })
}

test "a seed gives the same sheet, whether it's printed or saved" with scenarios {
  with_tool(() => {
    printed = run_command("-n 1 --moves 3 --seed 5").stdout
    expect run_command("-n 1 --moves 3 --seed 5 -o sheet.svg") == CommandResult {}
    expect read_file("sheet.svg") == printed
    expect reader.pictures(run_command("-n 1 --moves 3 --seed 6").stdout)
      != reader.pictures(printed)
  })
}

test "the seed at the foot of a sheet makes it again" with scenarios {
  with_tool(() => {
    first = run_command("-n 1 --moves 1 --only problems").stdout
    footer = first.cut_text(", seed ").1 else panic("the sheet has no seed")
    expect run_command("-n 1 --moves 1 --only problems --seed {footer.cut('<').0}").stdout == first
    expect reader.pictures(first).size == 1
  })
}

test "a wrong option is refused" with scenarios {
  arguments = each("-n 0", "--moves 0", "--moves 6", "--only both", "--seed x", "extra")
  with_tool(() => {
    run = run_command(arguments)
    expect run.exit_code == 2 and run.stdout == "" and run.stderr.starts_with("cornered: ")
  })
}

test "a sheet that can't be saved is reported" with scenarios {
  with_tool(() => {
    run = run_command("-n 1 --moves 1 -o missing/sheet.svg")
    expect run.exit_code == 3 and run.stderr.contains("couldn't write the sheet")
  })
}

// The real search would take too long to run out, so this one gives up after a few hundred corners.
fn impatient_main() -> u8 {
  make_sheet(Effort { corners_per_batch: 200, max_batches: 2 })
}

test "running out of problems is reported, and nothing is written" with scenarios {
  destination = each("", " -o new.svg", " -o old.svg")
  scenarios.run(impatient_main, autostart: false, () => {
    write_file("old.svg", "last week's sheet")
    expect run_command("-n 100 --moves 4 --seed 1{destination}") == CommandResult {
      exit_code: 1,
      stderr: "cornered: ran out of new problems after 22, so ask for fewer\n",
    }

    expect read_file("new.svg") is none and read_file("old.svg") == "last week's sheet"

    // Asking for as many as it did find works.
    run = run_command("-n 22 --moves 4 --seed 1 --only problems")
    expect run.exit_code == 0 and reader.pictures(run.stdout).size == 22
  })
}
