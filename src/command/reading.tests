// Files that can't be read as positions, and odd ones that can.
import server/scenarios { CommandResult, run_command, write_file }
import /src/main { expect_refusal, with_tool }
import /src/samples { bent_three, book, in_atari, rows_of, spring, three_in_a_row }

test "a file that can't be used is refused" with scenarios {
  options = each("", "--report")
  (name, message) = each(
    ("missing.txt", "couldn't read"),
    ("empty.txt", "has no position"),
    ("club.txt", "line 7 "),
  )

  with_tool(() => {
    write_file("empty.txt", "# nothing yet\n\n")
    write_file("club.txt", "# two\nTT.X\nXXXX\n\n\n...TX\nTTTWX\nXXXXX\n")
    run = run_command("--from {name} {options}")
    expect run.exit_code == 2 and run.stdout == "" and run.stderr.contains(message)
  })
}

test "lines that end in a carriage return are read, in either file" with scenarios {
  weeks = "# week 1\n{rows_of(three_in_a_row)}\n# week 2\n{rows_of(bent_three)}\n"
  with_tool(() => {
    write_file("book.txt", book)
    write_file("used.txt", "{weeks.replace("\n", "\r")}# week 3\n{rows_of(in_atari)}\n")
    expect run_command("--from book.txt --avoid used.txt --text")
      == CommandResult { stdout: "# 1. Capture in 5 moves\n...T.X\nTTTTXX\nXXXXX.\n\n" }

    write_file("club.txt", book.replace("\n", "\r"))
    expect run_command("--from club.txt --text") == run_command("--from book.txt --text")
  })
}

test "a file whose lines end in some other way isn't taken for one long comment" with scenarios {
  source = each("--from club.txt", "--from book.txt --avoid club.txt")
  with_tool(() => {
    write_file("book.txt", book)
    write_file("club.txt", "{rows_of(in_atari)}\n{spring.replace("\n", "\u{2028}")}")
    expect_refusal(
      source,
      2,
      "cornered: line 4 of club.txt has a line end that isn't a line feed or a return\n",
    )
  })
}

test "a byte-order mark is ignored in either file, wherever joining has left it" with scenarios {
  club = "\u{feff}# week 1\r\n...TX\r\nTTTTX\r\nXXXXX\r\n\r\n\u{feff}TT.X\r\r\nXXXX\r\r\n\r\r\n"
    + "\u{feff}# week 3\r..TX\r.TTX\rTTXX\rXXX\r\r...T.X\rTTTTXX\rXXXXX\r\r"
  with_tool(() => {
    write_file("club.txt", club)
    expect run_command("--from club.txt --report") == CommandResult {
      stdout: "1. Capture in 4 moves, starting at b1\n2. Capture in 1 move, starting at c1\n"
        + "3. Capture in 4 moves, starting at a1\n4. Capture in 5 moves, starting at b1\n",
    }

    write_file("book.txt", book)
    expect_refusal(
      "--from book.txt --avoid club.txt",
      1,
      "cornered: every problem in book.txt has been used\n",
    )
  })
}

test "the line with a wrong character is named, and not one with a byte-order mark" with scenarios {
  with_tool(() => {
    write_file("club.txt", "\u{feff}# two\r\nTT.X\r\r\nXXXX\r\r\r...TX\rTTTWX\rXXXXX\r")
    expect run_command("--from club.txt --report") == CommandResult {
      exit_code: 2,
      stderr: "cornered: line 7 of club.txt has a character other than X, O, T or a dot\n",
    }
  })
}
