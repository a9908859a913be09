// Command lines that are refused.
import server/scenarios { read_file, run_command, write_file }
import /src/main { expect_nothing_saved, with_tool }
import /src/samples { in_atari, rows_of, spring, three_in_a_row }

test "a wrong option is refused" with scenarios {
  arguments = each(
    "-n 0",
    "--moves 0",
    "--moves 6",
    "--only both",
    "--seed x",
    "extra",
    "--text --only problems",
  )
  with_tool(() => {
    run = run_command(arguments)
    expect run.exit_code == 2 and run.stdout == "" and run.stderr.starts_with("cornered: ")
  })
}

test "options that don't go together are refused" with scenarios {
  arguments = each(
    "--from club.txt --seed 1",
    "--from club.txt --count 6",
    "--from club.txt --moves 4",
    "--from club.txt --text --only answers",
    "--check 734174",
    "--from club.txt --check digits",
    "--from club.txt --report --check 734174",
    "--report",
    "--report --seed 1",
    "--from club.txt --report --count 1",
    "--from club.txt --report --only problems",
    "--from club.txt --report -o report.txt",
    "--from club.txt --report --text",
    "--from club.txt --report --avoid club.txt",
    "--report --avoid club.txt",
    "--seed 1 --check 734174",
  )

  with_tool(() => {
    write_file("club.txt", rows_of(three_in_a_row))
    run = run_command(arguments)
    expect run.exit_code == 2 and run.stdout == "" and run.stderr.starts_with("cornered: --")
  })
}

test "any option that's given twice is refused, under either of its names" with scenarios {
  set_time_limit(120s)
  (arguments, name) = each(
    ("--count 1 --count 2", "--count"),
    ("-n 1 --count=1", "--count"),
    ("--count 1 -n1", "--count"),
    ("--moves 3 -n 1 --moves 4", "--moves"),
    ("--seed 7 --seed 7", "--seed"),
    ("--from book.txt --from=book.txt", "--from"),
    ("--report --from book.txt --report", "--report"),
    ("--avoid book.txt --avoid book.txt", "--avoid"),
    ("--from book.txt --check 1 --check 2", "--check"),
    ("--only problems --only answers", "--only"),
    ("-o old.svg --out new.svg", "--out"),
    ("--out new.svg -o old.svg", "--out"),
    ("--text -o old.svg --text", "--text"),
    ("--text --from book.txt --text", "--text"),
  )

  with_tool(() => {
    write_file("book.txt", rows_of(in_atari))
    expect_nothing_saved(() => {
      run = run_command(arguments)
      expect run.exit_code == 2 and run.stdout == ""
      expect run.stderr.starts_with("cornered: {name} was given twice")
    })
  })
}

test "a second file doesn't take the place of the first" with scenarios {
  set_time_limit(120s)
  (arguments, name) = each(
    ("--seed 7 --count 3 --avoid spring.txt --avoid autumn.txt --text -o spring.txt", "--avoid"),
    ("--from spring.txt --from autumn.txt --report", "--from"),
  )

  with_tool(() => {
    write_file("spring.txt", spring)
    write_file("autumn.txt", "# week 1\n{rows_of(in_atari)}\n")
    run = run_command(arguments)
    expect run.exit_code == 2 and run.stdout == "" and run.stderr.contains(name)
    expect read_file("spring.txt") == spring
  })
}
