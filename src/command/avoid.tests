// Sheets that avoid the problems that the club has had.
import server/scenarios { CommandResult, read_file, run_command, write_file }
import /src/main { expect_refusal, with_impatient_search, with_short_search, with_tool }
import /src/problem { MoveCount }
import /src/reader
import /src/samples {
  bent_three, file_of, five_moves, in_atari, other_marks, rows_of, seed_seven, spring, square_four,
  three_in_a_row, three_weeks,
}
import /src/teacher

test "a file to avoid may have no position" with scenarios {
  set_time_limit(120s)
  with_tool(() => {
    write_file("used.txt", "# spring term, nothing set yet\n")
    expect run_command("--seed 7 --count 3 --avoid used.txt --text")
      == CommandResult { stdout: seed_seven }
  })
}

test "a file to avoid is refused if it has a fault or can't be read" with scenarios {
  source = each("--seed 7 --count 3", "--from book.txt")
  faulty = "those faults are in used.txt, the file to avoid"
  (used, exit_code, stderr): (Text?, u8, Text) = each(
    (
      file_of([three_in_a_row, square_four]),
      4,
      "2. several starts: a2 b1 b2\ncornered: {faulty}\n",
    ),
    (
      file_of([in_atari, in_atari, "TTX XXX", square_four]),
      4,
      "3. a group has no liberty\n4. several starts: a2 b1 b2\ncornered: {faulty}\n",
    ),
    (
      "# week 1\nTT.x\n",
      2,
      "cornered: line 2 of used.txt has a character other than X, O, T or a dot\n",
    ),
    (none, 2, "cornered: couldn't read \"used.txt\": no such file or folder\n"),
  )

  with_tool(() => {
    write_file("book.txt", rows_of(bent_three))
    if used is some(text) { write_file("used.txt", text) }
    expect_refusal("{source} --avoid used.txt", exit_code, stderr)
  })
}

test "a seeded problem is replaced even if it was used mirrored and in another wall"
    with scenarios {
  set_time_limit(120s)
  with_tool(() => {
    write_file("used.txt", "# week 1\nOO.XXX\nO.TTXX\n..TXXX\nOOXXX\nXXXXX\n")
    write_file("plain.txt", seed_seven)
    expect run_command("--seed 7 --count 3 --avoid used.txt --text -o new.txt") == CommandResult {}
    expect run_command("--from plain.txt --avoid new.txt --text")
      == CommandResult { stdout: "# 1. Capture in 3 moves\nOO.OX\nO..OX\n.TTXX\nXTXX.\nXXXX.\n\n" }

    before = seed_seven.split_text("\n\n").list()
    after = (read_file("new.txt") else panic("the text was saved")).split_text("\n\n").list()
    expect after.size == before.size and after[0] == before[0] and after[2] == before[2]
    expect after[1].starts_with("# 2. Capture in 3 moves\n")
  })
}

test "any seeded sheet loses just its used problems, and is made again by its foot" (
  seed: Int,
  moves: MoveCount?,
  are_used: [Bool; 3],
) with scenarios {
  set_time_limit(120s)
  var typed = "--seed={seed} -n 3"
  if moves is some(given) { typed.add(" --moves={given}") }
  with_short_search(() => {
    var used = ""
    for at, problem in run_command("{typed} --text").stdout.split_text("\n\n").list()[..3] {
      if are_used[at] { used.add("{problem}\n\n") }
    }

    write_file("used.txt", used)
    (usual, fresh) = (run_command(typed), run_command("{typed} --avoid used.txt"))
    expect teacher.check(fresh.stdout).limits == teacher.check(usual.stdout).limits
    (before, after) = (reader.sections(usual.stdout), reader.sections(fresh.stdout))
    for at, section in before { expect (after[at] == section) == not are_used[at % 3] }
    expect run_command(reader.foot(fresh.stdout)) == fresh

    // If the used problems and the new sheet's make one sheet, then none repeats another.
    write_file("all.txt", used + run_command("{typed} --avoid used.txt --text").stdout)
    expect teacher.check(run_command("--from all.txt").stdout).limits.size
      == 3 + are_used.count(is_used => is_used)
  })
}

test "nothing is written if no replacement is found" with scenarios {
  set_time_limit(120s)
  with_impatient_search(() => {
    // One seed meets the same few corners each week, so their problems are used up.
    arguments = "-n 1 --moves 4 --seed 1 --avoid used.txt"
    var used = ""
    for _ in 0..20 {
      write_file("used.txt", used)
      used.add(run_command("{arguments} --text").stdout)
    }

    expect used.count("Capture in 4 moves") >= 2
    expect_refusal(
      arguments,
      1,
      "cornered: problem 1 has been used, and no new one was found to replace it\n",
    )
  })
}

test "a file's used problems are left out, and the rest are numbered from 1" with scenarios {
  with_tool(() => {
    write_file("used.txt", three_weeks)
    write_file("book.txt", file_of([three_in_a_row, other_marks, bent_three, five_moves]) + "\n")
    expect run_command("--from book.txt --avoid used.txt --text") == CommandResult {
      stdout: "# 1. Capture in 4 moves\n..TX\n.TTX\nTTXX\nXXX.\n\n"
        + "# 2. Capture in 5 moves\n...T.X\nTTTTXX\nXXXXX.\n\n",
    }

    whole = run_command("--from book.txt --avoid used.txt").stdout
    expect teacher.check(whole, is_seeded: false).limits == [4, 5]
  })
}

test "a file is judged whole before its used problems are left out" with scenarios {
  used = each("used.txt", "missing.txt")
  with_tool(() => {
    write_file("used.txt", three_weeks)
    write_file("book.txt", "{file_of([three_in_a_row, bent_three, three_in_a_row])}\n")
    expect_refusal("--from book.txt --avoid {used}", 4, "3. same as 1\n")
  })
}

test "nothing is written if a file has no problem left" with scenarios {
  arguments = each("--avoid used.txt", "--avoid book.txt", "--avoid used.txt --check 734174")
  with_tool(() => {
    write_file("used.txt", three_weeks)
    write_file("book.txt", "{file_of([three_in_a_row, other_marks])}\n")
    expect_refusal(
      "--from book.txt {arguments}",
      1,
      "cornered: every problem in book.txt has been used\n",
    )
  })
}

test "having no problem left is reported before the six digits are compared" with scenarios {
  with_tool(() => {
    write_file("book.txt", rows_of(three_in_a_row))
    write_file("used.txt", rows_of(samples.three_in_a_column))
    expect_refusal(
      "--from book.txt --avoid used.txt --check 734174",
      1,
      "cornered: every problem in book.txt has been used\n",
    )
  })
}

test "a used problem is new again if it's flipped, turned or moved along the edge" with scenarios {
  (used, new) = each(
    ("TTXX ..OX .OOX OO.X XXXX", "OO.X .OOX ..OX TTXX XXX."),
    (in_atari, ".TTX XXXX"),
    (in_atari, ".X TX TX XX"),
    (in_atari, "XTT.X XXXXX"),
  )

  with_tool(() => {
    write_file("used.txt", rows_of(used))
    write_file("book.txt", rows_of(new))
    run = run_command("--from book.txt --avoid used.txt --text")
    expect run.exit_code == 0 and run.stdout.cut('\n').1 == "{rows_of(new)}\n"
  })
}

test "a file's problem is left out if it's a used one mirrored, but not flipped or moved"
    with scenarios {
  with_tool(() => {
    write_file("book.txt", file_of([in_atari, "XTT.X XXXXX", ".TTX XXXX"]))
    write_file("used.txt", rows_of("TX TX .X XX"))
    expect run_command("--from book.txt --avoid used.txt --text") == CommandResult {
      stdout: "# 1. Capture in 1 move\nXTT.X\nXXXXX\n\n# 2. Capture in 1 move\n.TTX\nXXXX\n\n",
    }
  })
}
