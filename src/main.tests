// These tests run the real main on a simulated machine.
import shlex
import server/scenarios { CommandResult, read_file, run_command, write_file }
import ./reader
import ./samples { bent_three, file_of, in_atari, rows_of, square_four, three_in_a_row }
import ./teacher

fn with_tool(scene: fn()) { scenarios.run(main, autostart: false, scene) }

test "the usual sheet rises from two moves to four, and every picture is legal" with scenarios {
  set_time_limit(120s)
  with_tool(() => {
    run = run_command("--seed 1")
    expect run.exit_code == 0 and run.stderr == ""
    expect reader.foot(run.stdout) == "--seed 1 --count 6"
    for index, limit in [2, 2, 3, 3, 4, 4] {
      expect run.stdout.count("{index + 1}. Capture in {limit} moves") == 2
    }

    pictures = reader.pictures(run.stdout)
    expect pictures.count(picture => picture.numbers.is_empty()) == 6
    expect pictures.size >= 6 * 5
    for picture in pictures { expect picture.obeys_the_rules() }
    expect teacher.check(run.stdout).limits == [2, 2, 3, 3, 4, 4]
  })
}

test "a seed gives the same sheet, whether it's printed or saved" with scenarios {
  with_tool(() => {
    printed = run_command("-n 1 --moves 3 --seed 5").stdout
    expect run_command("-n 1 --moves 3 --seed 5 -o sheet.svg") == CommandResult {}
    expect read_file("sheet.svg") == printed
    expect reader.pictures(run_command("-n 1 --moves 3 --seed 6").stdout)
      != reader.pictures(printed)
  })
}

test "the foot gives the options that choose the problems, however they were typed" with scenarios {
  set_time_limit(120s)
  (typed, foot) = each(
    ("--seed 7 --only problems", "--seed 7 --count 6"),
    ("--only problems -n 3 --seed 007", "--seed 7 --count 3"),
    ("--moves 3 -n 2 --seed=-5 --only problems", "--seed -5 --count 2 --moves 3"),
    ("--seed -5 --count 2 --moves 3 --only answers", "--seed -5 --count 2 --moves 3"),
    (
      "--moves 2 --count 1 --seed 9223372036854775807",
      "--seed 9223372036854775807 --count 1 --moves 2",
    ),
  )

  with_tool(() => {
    run = run_command(typed)
    expect run.exit_code == 0 and reader.foot(run.stdout) == foot
  })
}

test "the foot of a handout makes it again, and makes its answers" with scenarios {
  set_time_limit(120s)
  (typed, count) = each(
    ("-n 1 --moves 1", 1),
    ("-n 2 --moves 3", 2),
    ("--moves=03 -n 1 --seed=-9223372036854775808", 1),
  )

  with_tool(() => {
    expect run_command("{typed} --only problems -o handout.svg") == CommandResult {}
    handout = read_file("handout.svg") else panic("the handout was saved")
    foot = reader.foot(handout)
    expect run_command("{foot} --only problems").stdout == handout

    answers = run_command("{foot} --only answers").stdout
    whole = run_command(foot).stdout
    expect reader.foot(answers) == foot and reader.foot(whole) == foot
    expect reader.pictures(handout) + reader.pictures(answers) == reader.pictures(whole)
    expect reader.pictures(handout).size == count and teacher.check(whole).limits.size == count
  })
}

fn short_search_main() -> u8 { make_sheet(samples.short_search) }

type FewProblems = Int where 1 <= it <= 3

test "any sheet is made again by its foot" (seed: Int?, count: FewProblems, moves: MoveCount?)
    with scenarios {
  set_time_limit(120s)
  var typed = "-n {count}"
  if moves is some(given) { typed.add(" --moves={given}") }
  if seed is some(given) { typed.add(" --seed={given}") }
  scenarios.run(short_search_main, autostart: false, () => {
    first = run_command(typed)
    expect first.exit_code == 0 and run_command(reader.foot(first.stdout)) == first
  })
}

test "the command draws what its recipe gives at full effort" with scenarios {
  recipe = Recipe { seed: -5, count: 2, moves: 3 }
  expected = sheet.draw(recipe.exercises(compose.full_effort), :seeded(recipe, none), none)
  with_tool(() => {
    expect run_command("--seed -5 --count 2 --moves 3").stdout == expected
  })
}

const seed_seven: Text = "# 1. Capture in 2 moves\n.O.OOX\nXOOOOX\n..OOXX\nTTXXX.\nXXX...\n\n"
  + "# 2. Capture in 3 moves\nOO.OX\nO..OX\n.TTXX\nXTXX.\nXXXX.\n\n"
  + "# 3. Capture in 4 moves\n.TTX\n..TX\n.TTX\nXXXX\n\n"

test "a sheet's problems can be given as text" with scenarios {
  set_time_limit(120s)
  with_tool(() => {
    expect run_command("--seed 7 --count 3 --text") == CommandResult { stdout: seed_seven }
  })
}

test "a wrong option is refused" with scenarios {
  arguments = each(
    "-n 0",
    "--moves 0",
    "--moves 6",
    "--only both",
    "--seed x",
    "extra",
    "--text --only problems",
  )
  with_tool(() => {
    run = run_command(arguments)
    expect run.exit_code == 2 and run.stdout == "" and run.stderr.starts_with("cornered: ")
  })
}

test "a sheet that can't be saved is reported" with scenarios {
  with_tool(() => {
    run = run_command("-n 1 --moves 1 -o missing/sheet.svg")
    expect run.exit_code == 3 and run.stderr.contains("couldn't write the sheet")
  })
}

// The real search would take too long to run out, so this one gives up after a few hundred corners.
fn impatient_main() -> u8 {
  make_sheet(Effort { corners_per_batch: 200, max_batches: 2 })
}

test "running out of problems is reported, and nothing is written" with scenarios {
  destination = each("", " -o new.svg", " -o old.svg")
  scenarios.run(impatient_main, autostart: false, () => {
    write_file("old.svg", "last week's sheet")
    expect run_command("-n 100 --moves 4 --seed 1{destination}") == CommandResult {
      exit_code: 1,
      stderr: "cornered: ran out of new problems after 22, so ask for fewer\n",
    }

    expect read_file("new.svg") is none and read_file("old.svg") == "last week's sheet"

    // Asking for as many as it did find works.
    run = run_command("-n 22 --moves 4 --seed 1 --only problems")
    expect run.exit_code == 0 and reader.pictures(run.stdout).size == 22
  })
}

test "a file's positions make a sheet, in order, each in the fewest moves" with scenarios {
  with_tool(() => {
    write_file(
      "week 3.txt",
      "# week 3\r\n\r\n\r\n. . . T X . .\r\nT T T T X\r\n# the wall\r\nX X X X X\r\n. . . . .\r\n"
        + "  \r\n  # an easy one\r\nTT.X\r\nXXXX\r\n\r\n..TX\r\n.TTX\r\nTTXX\r\nXXX",
    )

    text = "# 1. Capture in 4 moves\n...TX\nTTTTX\nXXXXX\n\n# 2. Capture in 1 move\nTT.X\nXXXX\n\n"
      + "# 3. Capture in 4 moves\n..TX\n.TTX\nTTXX\nXXX.\n\n"
    expect run_command("--from 'week 3.txt' --text") == CommandResult { stdout: text }
    expect run_command("--from 'week 3.txt' --text -o tidy.txt") == CommandResult {}
    expect read_file("tidy.txt") == text

    whole = run_command("--from tidy.txt").stdout
    expect reader.pictures(run_command("--from tidy.txt --only problems").stdout)
      == reader.pictures(whole)[..3]
    expect reader.pictures(run_command("--from tidy.txt --only answers").stdout)
      == reader.pictures(whole)[3..]
  })
}

test "any sheet that's saved as text is made again but for its foot" (
  seed: Int,
  count: FewProblems,
  moves: MoveCount?,
) with scenarios {
  set_time_limit(120s)
  var typed = "--seed={seed} -n {count}"
  if moves is some(given) { typed.add(" --moves={given}") }
  scenarios.run(short_search_main, autostart: false, () => {
    expect run_command("{typed} --text -o kept.txt") == CommandResult {}
    (first, again) = (run_command(typed).stdout, run_command("--from kept.txt").stdout)
    expect again.replace(reader.foot(again), reader.foot(first)) == first
  })
}

test "only the faults are given if there are any, and nothing is printed or saved" with scenarios {
  options = each("", "--only problems", "--text", "-o new.svg", "-o old.svg")
  with_tool(() => {
    write_file("old.svg", "last week's sheet")
    write_file("club.txt", file_of([three_in_a_row, square_four, three_in_a_row]))
    expect run_command("--from club.txt {options}")
      == CommandResult { exit_code: 4, stderr: "2. several starts: a2 b1 b2\n3. same as 1\n" }

    expect read_file("new.svg") is none and read_file("old.svg") == "last week's sheet"
  })
}

test "a file that can't be used is refused" with scenarios {
  options = each("", "--report")
  (name, message) = each(
    ("missing.txt", "couldn't read"),
    ("empty.txt", "has no position"),
    ("club.txt", "line 7 "),
  )

  with_tool(() => {
    write_file("empty.txt", "# nothing yet\n\n")
    write_file("club.txt", "# two\nTT.X\nXXXX\n\n\n...TX\nTTTWX\nXXXXX\n")
    run = run_command("--from {name} {options}")
    expect run.exit_code == 2 and run.stdout == "" and run.stderr.contains(message)
  })
}

test "options that don't go together are refused" with scenarios {
  arguments = each(
    "--from club.txt --seed 1",
    "--from club.txt --count 6",
    "--from club.txt --moves 4",
    "--from club.txt --text --only answers",
    "--check 734174",
    "--from club.txt --check digits",
    "--from club.txt --report --check 734174",
    "--report",
    "--report --seed 1",
    "--from club.txt --report --count 1",
    "--from club.txt --report --only problems",
    "--from club.txt --report -o report.txt",
    "--from club.txt --report --text",
    "--from club.txt --report --avoid club.txt",
    "--report --avoid club.txt",
    "--seed 1 --check 734174",
  )

  with_tool(() => {
    write_file("club.txt", rows_of(three_in_a_row))
    run = run_command(arguments)
    expect run.exit_code == 2 and run.stdout == "" and run.stderr.starts_with("cornered: --")
  })
}

// Each case is a position, with spaces between its rows, and what the report says of it.
fn expect_report(exit_code: u8, cases: [(Text, Text)]) {
  var file = "", report = ""
  for index, (picture, words) in cases {
    file.add("{rows_of(picture)}\n")
    report.add("{index + 1}. {words}\n")
  }

  with_tool(() => {
    write_file("club.txt", file)
    expect run_command("--from club.txt --report") == CommandResult { exit_code, stdout: report }
  })
}

test "a report gives each problem's length and start" with scenarios {
  expect_report(0, [
    (three_in_a_row, "Capture in 4 moves, starting at b1"),
    (".TXX O..X OOOX XXXX", "Capture in 3 moves, starting at c2"),
    ("OOO.TX ....TX .OO.XX OXXXX XX", "Capture in 5 moves, starting at d2"),
    (in_atari, "Capture in 1 move, starting at c1"),
    ("X..XTX XXXTTX TTTT.X XXXXXX", "Capture in 1 move, starting at e3"),
    (".O.OOX XOOOOX ..OOXX TTXXX XXX", "Capture in 2 moves, starting at b3"),
  ])
}

test "a report gives the faults in the stones" with scenarios {
  expect_report(4, [
    ("....TTX TTTTTTX XXXXXXX", "too large"),
    (".TX .TX .TX .TX TTX XXX", "too large"),
    ("TTX XXX", "a group has no liberty"),
    ("...OX OOOOX XXXXX", "mark one whole group"),
    ("...TX TTOOX XXXXX", "mark one whole group"),
    ("T.TX XXXX", "mark one whole group"),
    ("...TX TTTTX XXXX", "unsafe wall"),
    ("...TX TTTT XXXXX", "unsafe wall"),
    ("T.X XXX", "unsafe wall"),
    ("...TX ...TX ...TX TTTTX XXXXX", "too open"),
    (".T.OOX TT.OXX ....OX OOOO.X XXXXXX", "no capture"),
  ])
}

test "a report gives the faults in the play, and the repeats" with scenarios {
  expect_report(4, [
    ("....TX TTTTTX XXXXXX", "no capture"),
    ("...TX .TTTX TTXXX XXX", "depends on a ko"),
    (square_four, "several starts: a2 b1 b2"),
    ("X.XTX ...TX TTTTX XXXXX", "no escape after a2 b1"),
    (three_in_a_row, "Capture in 4 moves, starting at b1"),
    (samples.three_in_a_column, "same as 5"),
    ("...TX TTTTX XXXXX XXX", "same as 5"),
    (bent_three, "Capture in 4 moves, starting at a1"),
  ])
}

test "the foot makes a file's sheet again, whatever happens to its comments and spacing"
    with scenarios {
  part = each("", "--only problems", "--only answers")
  with_tool(() => {
    write_file("club.txt", file_of([three_in_a_row, in_atari]))
    first = run_command("--from=club.txt {part}")
    expect reader.foot(first.stdout) == "--from club.txt --check 019122"

    write_file("club.txt", "# week 3\r\n{rows_of(three_in_a_row)}.\n\n\n T T . X . .\nXXXX")
    expect run_command("{reader.foot(first.stdout)} {part}") == first
  })
}

test "nothing is written if the problems have changed since the foot was printed" with scenarios {
  options = each("--only answers", "--text", "-o old.svg")
  (now, faults) = each(
    (file_of([in_atari, three_in_a_row]), ""),
    (rows_of(three_in_a_row), ""),
    (file_of(["{three_in_a_row} X", in_atari]), ""),
    (file_of([three_in_a_row, in_atari, square_four]), "3. several starts: a2 b1 b2\n"),
  )

  with_tool(() => {
    write_file("old.svg", "last week's sheet")
    write_file("club.txt", now)
    expect run_command("--from club.txt --check {each("019122", "000000")} {options}")
      == CommandResult {
        exit_code: 4,
        stderr: "{faults}cornered: the problems in club.txt have changed since that sheet was made\n",
      }

    expect read_file("old.svg") == "last week's sheet"
  })
}

test "the foot makes a file's sheet again, whatever the file is called" with scenarios {
  name =
    each("week 3.txt", "a   b ", "-3.txt", "--text", "Kim's \"<b>&amp;\"", "~", "#*;$x\\", "週")
  with_tool(() => {
    write_file(name, rows_of(in_atari))
    first = run_command("--from={shlex.quote(name)}")
    expect first.exit_code == 0 and run_command(reader.foot(first.stdout)) == first
  })
}

test "a sheet isn't saved over the file that its foot names" with scenarios {
  with_tool(() => {
    write_file("club.txt", rows_of(in_atari))
    run = run_command("--from club.txt -o {each("club.txt", "./club.txt")}")
    expect run.exit_code == 2 and run.stderr.contains("would replace the positions")
    expect read_file("club.txt") == rows_of(in_atari)

    expect run_command("--from club.txt -o missing/club.txt").exit_code == 3
  })
}

test "a file to avoid may have no position" with scenarios {
  set_time_limit(120s)
  with_tool(() => {
    write_file("used.txt", "# spring term, nothing set yet\n")
    expect run_command("--seed 7 --count 3 --avoid used.txt --text")
      == CommandResult { stdout: seed_seven }
  })
}

test "a seeded problem is replaced even if it was used mirrored and in another wall"
    with scenarios {
  set_time_limit(120s)
  with_tool(() => {
    write_file("used.txt", "# week 1\nOO.XXX\nO.TTXX\n..TXXX\nOOXXX\nXXXXX\n")
    write_file("plain.txt", seed_seven)
    expect run_command("--seed 7 --count 3 --avoid used.txt --text -o new.txt") == CommandResult {}
    expect run_command("--from plain.txt --avoid new.txt --text")
      == CommandResult { stdout: "# 1. Capture in 3 moves\nOO.OX\nO..OX\n.TTXX\nXTXX.\nXXXX.\n\n" }

    before = seed_seven.split_text("\n\n").list()
    after = (read_file("new.txt") else panic("the text was saved")).split_text("\n\n").list()
    expect after.size == before.size and after[0] == before[0] and after[2] == before[2]
    expect after[1].starts_with("# 2. Capture in 3 moves\n")
  })
}

const three_weeks: Text = "# week 1\n.TX\n.TX\n.TX\nTTX\nXXX\n\n# week 2\nTT.OX\nXXXXX\n\n"
  + "# week 3, the first one again\n...TXX\nTTTTXX\nXXXXX\n"

const other_marks = "OO.TX XXXXX"
const five_moves = "...T.X TTTTXX XXXXX"

test "a file's used problems are left out, and the rest are numbered from 1" with scenarios {
  with_tool(() => {
    write_file("used.txt", three_weeks)
    write_file("book.txt", file_of([three_in_a_row, other_marks, bent_three, five_moves]) + "\n")
    expect run_command("--from book.txt --avoid used.txt --text") == CommandResult {
      stdout: "# 1. Capture in 4 moves\n..TX\n.TTX\nTTXX\nXXX.\n\n"
        + "# 2. Capture in 5 moves\n...T.X\nTTTTXX\nXXXXX.\n\n",
    }

    whole = run_command("--from book.txt --avoid used.txt").stdout
    expect teacher.check(whole, is_seeded: false).limits == [4, 5]
  })
}

// Expects this failure whatever was to be printed or saved, and that none of it is.
fn expect_refusal(arguments: Str, exit_code: u8, stderr: Str) {
  write_file("old.svg", "last week's sheet")
  for options in ["", "--text", "--only answers -o new.svg", "-o old.svg"] {
    expect run_command("{arguments} {options}") == CommandResult { exit_code, stderr }
  }

  expect read_file("new.svg") is none and read_file("old.svg") == "last week's sheet"
}

test "nothing is written if a file has no problem left" with scenarios {
  arguments = each("--avoid used.txt", "--avoid book.txt", "--avoid used.txt --check 734174")
  with_tool(() => {
    write_file("used.txt", three_weeks)
    write_file("book.txt", "{file_of([three_in_a_row, other_marks])}\n")
    expect_refusal(
      "--from book.txt {arguments}",
      1,
      "cornered: every problem in book.txt has been used\n",
    )
  })
}

test "nothing is written if no replacement is found" with scenarios {
  set_time_limit(120s)
  scenarios.run(impatient_main, autostart: false, () => {
    // One seed meets the same few corners each week, so their problems are used up.
    arguments = "-n 1 --moves 4 --seed 1 --avoid used.txt"
    var used = ""
    for _ in 0..20 {
      write_file("used.txt", used)
      used.add(run_command("{arguments} --text").stdout)
    }

    expect used.count("Capture in 4 moves") >= 2
    expect_refusal(
      arguments,
      1,
      "cornered: problem 1 has been used, and no new one was found to replace it\n",
    )
  })
}

test "a file is judged whole before its used problems are left out" with scenarios {
  used = each("used.txt", "missing.txt")
  with_tool(() => {
    write_file("used.txt", three_weeks)
    write_file("book.txt", "{file_of([three_in_a_row, bent_three, three_in_a_row])}\n")
    expect_refusal("--from book.txt --avoid {used}", 4, "3. same as 1\n")
  })
}

test "a file to avoid is refused if it has a fault or can't be read" with scenarios {
  source = each("--seed 7 --count 3", "--from book.txt")
  faulty = "those faults are in used.txt, the file to avoid"
  (used, exit_code, stderr): (Text?, u8, Text) = each(
    (
      file_of([three_in_a_row, square_four]),
      4,
      "2. several starts: a2 b1 b2\ncornered: {faulty}\n",
    ),
    (
      file_of([in_atari, in_atari, "TTX XXX", square_four]),
      4,
      "3. a group has no liberty\n4. several starts: a2 b1 b2\ncornered: {faulty}\n",
    ),
    (
      "# week 1\nTT.x\n",
      2,
      "cornered: line 2 of used.txt has a character other than X, O, T or a dot\n",
    ),
    (none, 2, "cornered: couldn't read \"used.txt\": no such file or folder\n"),
  )

  with_tool(() => {
    write_file("book.txt", rows_of(bent_three))
    if used is some(text) { write_file("used.txt", text) }
    expect_refusal("{source} --avoid used.txt", exit_code, stderr)
  })
}

test "nothing is saved over the file to avoid, not even text" with scenarios {
  source = each("--seed 7", "--from book.txt")
  output = each("-o used.txt", "--text -o ./used.txt")
  with_tool(() => {
    write_file("book.txt", rows_of(bent_three))
    write_file("used.txt", three_weeks)
    expect run_command("{source} --avoid used.txt {output}") == CommandResult {
      exit_code: 2,
      stderr: "cornered: the sheet would replace the positions in used.txt\n",
    }

    expect read_file("used.txt") == three_weeks
  })
}

test "any seeded sheet loses just its used problems, and is made again by its foot" (
  seed: Int,
  moves: MoveCount?,
  are_used: [Bool; 3],
) with scenarios {
  set_time_limit(120s)
  var typed = "--seed={seed} -n 3"
  if moves is some(given) { typed.add(" --moves={given}") }
  scenarios.run(short_search_main, autostart: false, () => {
    var used = ""
    for at, problem in run_command("{typed} --text").stdout.split_text("\n\n").list()[..3] {
      if are_used[at] { used.add("{problem}\n\n") }
    }

    write_file("used.txt", used)
    (usual, fresh) = (run_command(typed), run_command("{typed} --avoid used.txt"))
    expect teacher.check(fresh.stdout).limits == teacher.check(usual.stdout).limits
    (before, after) = (reader.sections(usual.stdout), reader.sections(fresh.stdout))
    for at, section in before { expect (after[at] == section) == not are_used[at % 3] }
    expect run_command(reader.foot(fresh.stdout)) == fresh

    // If the used problems and the new sheet's make one sheet, then none repeats another.
    write_file("all.txt", used + run_command("{typed} --avoid used.txt --text").stdout)
    expect teacher.check(run_command("--from all.txt").stdout).limits.size
      == 3 + are_used.count(is_used => is_used)
  })
}

test "a foot makes its answers until the file to avoid changes its problems" with scenarios {
  set_time_limit(120s)
  (source, names) = each(("--seed 7 -n 1 --moves 3", "used"), ("--from book", "book or used"))
  scenarios.run(short_search_main, autostart: false, () => {
    write_file("book", file_of([three_in_a_row, bent_three, in_atari]))
    first = run_command("{source} --text").stdout.cut_text("\n\n").0 + "\n\n"
    write_file("used", first)
    handout = run_command("{source} --avoid used --only problems").stdout
    whole = run_command("{source} --avoid used").stdout
    foot = reader.foot(handout)

    // More problems do no harm if they aren't on the sheet.
    write_file("used", "{rows_of(other_marks)}\n{first}")
    answers = run_command("{foot} --only answers").stdout
    expect reader.foot(answers) == foot
    expect reader.pictures(handout) + reader.pictures(answers) == reader.pictures(whole)

    next = run_command("{foot} --text").stdout.cut_text("\n\n").0
    for now in ["", first + next] {
      write_file("used", now)
      expect_refusal(
        foot,
        4,
        "cornered: the problems in {names} have changed since that sheet was made\n",
      )
    }
  })
}

const spring: Text = "# week 1\n{file_of([three_in_a_row, bent_three])}\n"

test "a second file doesn't take the place of the first" with scenarios {
  set_time_limit(120s)
  (arguments, name) = each(
    ("--seed 7 --count 3 --avoid spring.txt --avoid autumn.txt --text -o spring.txt", "--avoid"),
    ("--from spring.txt --from autumn.txt --report", "--from"),
  )

  with_tool(() => {
    write_file("spring.txt", spring)
    write_file("autumn.txt", "# week 1\n{rows_of(in_atari)}\n")
    run = run_command(arguments)
    expect run.exit_code == 2 and run.stdout == "" and run.stderr.contains(name)
    expect read_file("spring.txt") == spring
  })
}

test "any option that's given twice is refused, under either of its names" with scenarios {
  set_time_limit(120s)
  (arguments, name) = each(
    ("--count 1 --count 2", "--count"),
    ("-n 1 --count=1", "--count"),
    ("--count 1 -n1", "--count"),
    ("--moves 3 -n 1 --moves 4", "--moves"),
    ("--seed 7 --seed 7", "--seed"),
    ("--from book.txt --from=book.txt", "--from"),
    ("--report --from book.txt --report", "--report"),
    ("--avoid book.txt --avoid book.txt", "--avoid"),
    ("--from book.txt --check 1 --check 2", "--check"),
    ("--only problems --only answers", "--only"),
    ("-o old.svg --out new.svg", "--out"),
    ("--out new.svg -o old.svg", "--out"),
    ("--text -o old.svg --text", "--text"),
  )

  with_tool(() => {
    write_file("book.txt", rows_of(in_atari))
    write_file("old.svg", "last week's sheet")
    run = run_command(arguments)
    expect run.exit_code == 2 and run.stdout == ""
    expect run.stderr.starts_with("cornered: {name} was given twice")
    expect read_file("new.svg") is none and read_file("old.svg") == "last week's sheet"
  })
}

const book: Text = "# from the club's book, page 12\n{rows_of(three_in_a_row)}\n"
  + "# an easy one\n{file_of([in_atari, bent_three, five_moves])}\n"

test "text isn't saved over the file that it's made from" with scenarios {
  options = each("--avoid used.txt --text -o ./book.txt", "--text -o book.txt")
  with_tool(() => {
    write_file("book.txt", book)
    write_file("used.txt", spring)
    expect run_command("--from book.txt {options}") == CommandResult {
      exit_code: 2,
      stderr: "cornered: the sheet would replace the positions in book.txt\n",
    }

    expect read_file("book.txt") == book
    expect run_command("--from book.txt --text") == CommandResult {
      stdout: "# 1. Capture in 4 moves\n{rows_of(three_in_a_row)}\n"
        + "# 2. Capture in 1 move\n{rows_of(in_atari)}\n"
        + "# 3. Capture in 4 moves\n..TX\n.TTX\nTTXX\nXXX.\n\n"
        + "# 4. Capture in 5 moves\n...T.X\nTTTTXX\nXXXXX.\n\n",
    }
  })
}

test "lines that end in a carriage return are read, in either file" with scenarios {
  weeks = "# week 1\n{rows_of(three_in_a_row)}\n# week 2\n{rows_of(bent_three)}\n"
  with_tool(() => {
    write_file("book.txt", book)
    write_file("used.txt", "{weeks.replace("\n", "\r")}# week 3\n{rows_of(in_atari)}\n")
    expect run_command("--from book.txt --avoid used.txt --text")
      == CommandResult { stdout: "# 1. Capture in 5 moves\n...T.X\nTTTTXX\nXXXXX.\n\n" }

    write_file("club.txt", book.replace("\n", "\r"))
    expect run_command("--from club.txt --text") == run_command("--from book.txt --text")
  })
}

test "a byte-order mark is ignored in either file, wherever joining has left it" with scenarios {
  club = "\u{feff}# week 1\r\n...TX\r\nTTTTX\r\nXXXXX\r\n\r\n\u{feff}TT.X\r\r\nXXXX\r\r\n\r\r\n"
    + "\u{feff}# week 3\r..TX\r.TTX\rTTXX\rXXX\r\r...T.X\rTTTTXX\rXXXXX\r\r"
  with_tool(() => {
    write_file("club.txt", club)
    expect run_command("--from club.txt --report") == CommandResult {
      stdout: "1. Capture in 4 moves, starting at b1\n2. Capture in 1 move, starting at c1\n"
        + "3. Capture in 4 moves, starting at a1\n4. Capture in 5 moves, starting at b1\n",
    }

    write_file("book.txt", book)
    expect_refusal(
      "--from book.txt --avoid club.txt",
      1,
      "cornered: every problem in book.txt has been used\n",
    )
  })
}

test "the line with a wrong character is named, and not one with a byte-order mark" with scenarios {
  with_tool(() => {
    write_file("club.txt", "\u{feff}# two\r\nTT.X\r\r\nXXXX\r\r\r...TX\rTTTWX\rXXXXX\r")
    expect run_command("--from club.txt --report") == CommandResult {
      exit_code: 2,
      stderr: "cornered: line 7 of club.txt has a character other than X, O, T or a dot\n",
    }
  })
}

test "a file whose lines end in some other way isn't taken for one long comment" with scenarios {
  source = each("--from club.txt", "--from book.txt --avoid club.txt")
  with_tool(() => {
    write_file("book.txt", book)
    write_file("club.txt", "{rows_of(in_atari)}\n{spring.replace("\n", "\u{2028}")}")
    expect_refusal(
      source,
      2,
      "cornered: line 4 of club.txt has a line end that isn't a line feed or a return\n",
    )
  })
}

test "a used problem is new again if it's flipped, turned or moved along the edge" with scenarios {
  (used, new) = each(
    ("TTXX\n..OX\n.OOX\nOO.X\nXXXX\n", "OO.X\n.OOX\n..OX\nTTXX\nXXX.\n"),
    ("TT.X\nXXXX\n", ".TTX\nXXXX\n"),
    ("TT.X\nXXXX\n", ".X\nTX\nTX\nXX\n"),
    ("TT.X\nXXXX\n", "XTT.X\nXXXXX\n"),
  )

  with_tool(() => {
    write_file("used.txt", used)
    write_file("book.txt", new)
    run = run_command("--from book.txt --avoid used.txt --text")
    expect run.exit_code == 0 and run.stdout.cut('\n').1 == "{new}\n"
  })
}
