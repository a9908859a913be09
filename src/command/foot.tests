// The options at a sheet's foot, which make the same problems again or nothing.
import shlex
import server/scenarios { CommandResult, read_file, run_command, write_file }
import /src/main { FewProblems, expect_refusal, with_short_search, with_tool }
import /src/problem { MoveCount }
import /src/reader
import /src/samples {
  bent_three, file_of, in_atari, other_marks, rows_of, square_four, three_in_a_row,
}
import /src/teacher

test "the foot gives the options that choose the problems, however they were typed" with scenarios {
  set_time_limit(120s)
  (typed, foot) = each(
    ("--seed 7 --only problems", "--seed 7 --count 6"),
    ("--only problems -n 3 --seed 007", "--seed 7 --count 3"),
    ("--moves 3 -n 2 --seed=-5 --only problems", "--seed -5 --count 2 --moves 3"),
    ("--seed -5 --count 2 --moves 3 --only answers", "--seed -5 --count 2 --moves 3"),
    (
      "--moves 2 --count 1 --seed 9223372036854775807",
      "--seed 9223372036854775807 --count 1 --moves 2",
    ),
  )

  with_tool(() => {
    run = run_command(typed)
    expect run.exit_code == 0 and reader.foot(run.stdout) == foot
  })
}

test "the foot of a handout makes it again, and makes its answers" with scenarios {
  set_time_limit(120s)
  (typed, count) = each(
    ("-n 1 --moves 1", 1),
    ("-n 2 --moves 3", 2),
    ("--moves=03 -n 1 --seed=-9223372036854775808", 1),
  )

  with_tool(() => {
    expect run_command("{typed} --only problems -o handout.svg") == CommandResult {}
    handout = read_file("handout.svg") else panic("the handout was saved")
    foot = reader.foot(handout)
    expect run_command("{foot} --only problems").stdout == handout

    answers = run_command("{foot} --only answers").stdout
    whole = run_command(foot).stdout
    expect reader.foot(answers) == foot and reader.foot(whole) == foot
    expect reader.pictures(handout) + reader.pictures(answers) == reader.pictures(whole)
    expect reader.pictures(handout).size == count and teacher.check(whole).limits.size == count
  })
}

test "any sheet is made again by its foot" (seed: Int?, count: FewProblems, moves: MoveCount?)
    with scenarios {
  set_time_limit(120s)
  var typed = "-n {count}"
  if moves is some(given) { typed.add(" --moves={given}") }
  if seed is some(given) { typed.add(" --seed={given}") }
  with_short_search(() => {
    first = run_command(typed)
    expect first.exit_code == 0 and run_command(reader.foot(first.stdout)) == first
  })
}

test "the foot makes a file's sheet again, whatever happens to its comments and spacing"
    with scenarios {
  part = each("", "--only problems", "--only answers")
  with_tool(() => {
    write_file("club.txt", file_of([three_in_a_row, in_atari]))
    first = run_command("--from=club.txt {part}")
    expect reader.foot(first.stdout) == "--from club.txt --check 019122"

    write_file("club.txt", "# week 3\r\n{rows_of(three_in_a_row)}.\n\n\n T T . X . .\nXXXX")
    expect run_command("{reader.foot(first.stdout)} {part}") == first
  })
}

test "the foot makes a file's sheet again, whatever the file is called" with scenarios {
  name =
    each("week 3.txt", "a   b ", "-3.txt", "--text", "Kim's \"<b>&amp;\"", "~", "#*;$x\\", "週")
  with_tool(() => {
    write_file(name, rows_of(in_atari))
    first = run_command("--from={shlex.quote(name)}")
    expect first.exit_code == 0 and run_command(reader.foot(first.stdout)) == first
  })
}

test "nothing is written if the problems have changed since the foot was printed" with scenarios {
  (now, faults) = each(
    (file_of([in_atari, three_in_a_row]), ""),
    (rows_of(three_in_a_row), ""),
    (file_of(["{three_in_a_row} X", in_atari]), ""),
    (file_of([three_in_a_row, in_atari, square_four]), "3. several starts: a2 b1 b2\n"),
  )

  with_tool(() => {
    write_file("club.txt", now)
    expect_refusal(
      "--from club.txt --check {each("019122", "000000")}",
      4,
      "{faults}cornered: the problems in club.txt have changed since that sheet was made\n",
    )
  })
}

test "a foot makes its answers until the file to avoid changes its problems" with scenarios {
  set_time_limit(120s)
  (source, names) = each(("--seed 7 -n 1 --moves 3", "used"), ("--from book", "book or used"))
  with_short_search(() => {
    write_file("book", file_of([three_in_a_row, bent_three, in_atari]))
    first = run_command("{source} --text").stdout.cut_text("\n\n").0 + "\n\n"
    write_file("used", first)
    handout = run_command("{source} --avoid used --only problems").stdout
    whole = run_command("{source} --avoid used").stdout
    foot = reader.foot(handout)

    // More problems do no harm if they aren't on the sheet.
    write_file("used", "{rows_of(other_marks)}\n{first}")
    answers = run_command("{foot} --only answers").stdout
    expect reader.foot(answers) == foot
    expect reader.pictures(handout) + reader.pictures(answers) == reader.pictures(whole)

    next = run_command("{foot} --text").stdout.cut_text("\n\n").0
    for now in ["", first + next] {
      write_file("used", now)
      expect_refusal(
        foot,
        4,
        "cornered: the problems in {names} have changed since that sheet was made\n",
      )
    }
  })
}

test "the six digits are those of the problems that are left, once the used ones are out"
    with scenarios {
  with_tool(() => {
    write_file("week 3.txt", "# page 12\n{file_of([bent_three, three_in_a_row])}")
    write_file("used.txt", "# week 1\n..TX\n.TTX\nTTXX\nXXXX\n")
    write_file("left.txt", rows_of(three_in_a_row))
    foot = "--from 'week 3.txt' --avoid used.txt --check 734174"
    expected = run_command("--from left.txt").stdout
      .replace("--from left.txt --check 734174", foot.replace("'", "&#39;"))
    expect run_command(foot) == CommandResult { stdout: expected }
  })
}

test "a seeded sheet's six digits are compared even if nothing has been used" with scenarios {
  set_time_limit(120s)
  with_tool(() => {
    write_file("used.txt", "# nothing yet\n")
    expect run_command("--seed 7 --count 3 --avoid used.txt --check 000000 --text")
      == CommandResult {
        exit_code: 4,
        stderr: "cornered: the problems in used.txt have changed since that sheet was made\n",
      }
  })
}

test "a file with a fault has changed, and the file to avoid isn't read" with scenarios {
  with_tool(() => {
    write_file("book.txt", file_of([three_in_a_row, square_four]))
    expect_refusal(
      "--from book.txt --avoid missing.txt --check 734174",
      4,
      "2. several starts: a2 b1 b2\n"
        + "cornered: the problems in book.txt or missing.txt have changed since that sheet was made\n",
    )
  })
}
