// What `--out` saves, and the files that it leaves alone.
import server/scenarios { CommandResult, read_file, run_command, write_file }
import /src/main { with_tool }
import /src/reader
import /src/samples { bent_three, book, in_atari, rows_of, spring, three_in_a_row, three_weeks }

test "a seed gives the same sheet, whether it's printed or saved" with scenarios {
  with_tool(() => {
    printed = run_command("-n 1 --moves 3 --seed 5").stdout
    expect run_command("-n 1 --moves 3 --seed 5 -o sheet.svg") == CommandResult {}
    expect read_file("sheet.svg") == printed
    expect reader.pictures(run_command("-n 1 --moves 3 --seed 6").stdout)
      != reader.pictures(printed)
  })
}

test "a sheet that can't be saved is reported" with scenarios {
  source = each("-n 1 --moves 1", "--from book.txt")
  with_tool(() => {
    write_file("book.txt", rows_of(in_atari))
    run = run_command("{source} -o missing/sheet.svg")
    expect run.exit_code == 3 and run.stdout == ""
    expect run.stderr.contains("couldn't write the sheet")
    expect read_file("missing/sheet.svg") is none and read_file("book.txt") == rows_of(in_atari)
  })
}

test "a sheet isn't saved over the file that its foot names" with scenarios {
  with_tool(() => {
    write_file("club.txt", rows_of(in_atari))
    run = run_command("--from club.txt -o {each("club.txt", "./club.txt")}")
    expect run.exit_code == 2 and run.stderr.contains("would replace the positions")
    expect read_file("club.txt") == rows_of(in_atari)

    expect run_command("--from club.txt -o missing/club.txt").exit_code == 3
  })
}

test "text isn't saved over the file that it's made from" with scenarios {
  options = each("--avoid used.txt --text -o ./book.txt", "--text -o book.txt")
  with_tool(() => {
    write_file("book.txt", book)
    write_file("used.txt", spring)
    expect run_command("--from book.txt {options}") == CommandResult {
      exit_code: 2,
      stderr: "cornered: the sheet would replace the positions in book.txt\n",
    }

    expect read_file("book.txt") == book
    expect run_command("--from book.txt --text") == CommandResult {
      stdout: "# 1. Capture in 4 moves\n{rows_of(three_in_a_row)}\n"
        + "# 2. Capture in 1 move\n{rows_of(in_atari)}\n"
        + "# 3. Capture in 4 moves\n..TX\n.TTX\nTTXX\nXXX.\n\n"
        + "# 4. Capture in 5 moves\n...T.X\nTTTTXX\nXXXXX.\n\n",
    }
  })
}

test "nothing is saved over the file to avoid, not even text" with scenarios {
  source = each("--seed 7", "--seed 7 --count 3", "--from book.txt")
  output = each("-o used.txt", "--text -o ./used.txt")
  with_tool(() => {
    write_file("book.txt", rows_of(bent_three))
    write_file("used.txt", three_weeks)
    expect run_command("{source} --avoid used.txt {output}") == CommandResult {
      exit_code: 2,
      stderr: "cornered: the sheet would replace the positions in used.txt\n",
    }

    expect read_file("used.txt") == three_weeks
  })
}
