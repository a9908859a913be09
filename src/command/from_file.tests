// Sheets and reports from a teacher's file.
import server/scenarios { CommandResult, read_file, run_command, write_file }
import /src/main { FewProblems, expect_refusal, with_short_search, with_tool }
import /src/problem { MoveCount }
import /src/reader
import /src/samples {
  bent_three, file_of, in_atari, rows_of, square_four, three_in_a_column, three_in_a_row,
}

test "a file's positions make a sheet, in order, each in the fewest moves" with scenarios {
  with_tool(() => {
    write_file(
      "week 3.txt",
      "# week 3\r\n\r\n\r\n. . . T X . .\r\nT T T T X\r\n# the wall\r\nX X X X X\r\n. . . . .\r\n"
        + "  \r\n  # an easy one\r\nTT.X\r\nXXXX\r\n\r\n..TX\r\n.TTX\r\nTTXX\r\nXXX",
    )

    text = "# 1. Capture in 4 moves\n...TX\nTTTTX\nXXXXX\n\n# 2. Capture in 1 move\nTT.X\nXXXX\n\n"
      + "# 3. Capture in 4 moves\n..TX\n.TTX\nTTXX\nXXX.\n\n"
    expect run_command("--from 'week 3.txt' --text") == CommandResult { stdout: text }
    expect run_command("--from 'week 3.txt' --text -o tidy.txt") == CommandResult {}
    expect read_file("tidy.txt") == text

    whole = run_command("--from tidy.txt").stdout
    expect reader.pictures(run_command("--from tidy.txt --only problems").stdout)
      == reader.pictures(whole)[..3]
    expect reader.pictures(run_command("--from tidy.txt --only answers").stdout)
      == reader.pictures(whole)[3..]
  })
}

test "any sheet that's saved as text is made again but for its foot" (
  seed: Int,
  count: FewProblems,
  moves: MoveCount?,
) with scenarios {
  set_time_limit(120s)
  var typed = "--seed={seed} -n {count}"
  if moves is some(given) { typed.add(" --moves={given}") }
  with_short_search(() => {
    expect run_command("{typed} --text -o kept.txt") == CommandResult {}
    (first, again) = (run_command(typed).stdout, run_command("--from kept.txt").stdout)
    expect again.replace(reader.foot(again), reader.foot(first)) == first
  })
}

test "only the faults are given if there are any, and nothing is printed or saved" with scenarios {
  with_tool(() => {
    write_file("club.txt", file_of([three_in_a_row, square_four, three_in_a_row]))
    expect_refusal("--from club.txt", 4, "2. several starts: a2 b1 b2\n3. same as 1\n")
  })
}

// Each case is a position, with spaces between its rows, and what the report says of it.
fn expect_report(exit_code: u8, cases: [(Text, Text)]) {
  var file = "", report = ""
  for index, (picture, words) in cases {
    file.add("{rows_of(picture)}\n")
    report.add("{index + 1}. {words}\n")
  }

  with_tool(() => {
    write_file("club.txt", file)
    expect run_command("--from club.txt --report") == CommandResult { exit_code, stdout: report }
  })
}

test "a report gives each problem's length and start" with scenarios {
  expect_report(0, [
    (three_in_a_row, "Capture in 4 moves, starting at b1"),
    (".TXX O..X OOOX XXXX", "Capture in 3 moves, starting at c2"),
    ("OOO.TX ....TX .OO.XX OXXXX XX", "Capture in 5 moves, starting at d2"),
    (in_atari, "Capture in 1 move, starting at c1"),
    ("X..XTX XXXTTX TTTT.X XXXXXX", "Capture in 1 move, starting at e3"),
    (".O.OOX XOOOOX ..OOXX TTXXX XXX", "Capture in 2 moves, starting at b3"),
  ])
}

test "a report gives the faults in the stones" with scenarios {
  expect_report(4, [
    ("....TTX TTTTTTX XXXXXXX", "too large"),
    (".TX .TX .TX .TX TTX XXX", "too large"),
    ("TTX XXX", "a group has no liberty"),
    ("...OX OOOOX XXXXX", "mark one whole group"),
    ("...TX TTOOX XXXXX", "mark one whole group"),
    ("T.TX XXXX", "mark one whole group"),
    ("...TX TTTTX XXXX", "unsafe wall"),
    ("...TX TTTT XXXXX", "unsafe wall"),
    ("T.X XXX", "unsafe wall"),
    ("...TX ...TX ...TX TTTTX XXXXX", "too open"),
    (".T.OOX TT.OXX ....OX OOOO.X XXXXXX", "no capture"),
  ])
}

test "a report gives the faults in the play, and the repeats" with scenarios {
  expect_report(4, [
    ("....TX TTTTTX XXXXXX", "no capture"),
    ("...TX .TTTX TTXXX XXX", "depends on a ko"),
    (square_four, "several starts: a2 b1 b2"),
    ("X.XTX ...TX TTTTX XXXXX", "no escape after a2 b1"),
    (three_in_a_row, "Capture in 4 moves, starting at b1"),
    (three_in_a_column, "same as 5"),
    ("...TX TTTTX XXXXX XXX", "same as 5"),
    (bent_three, "Capture in 4 moves, starting at a1"),
  ])
}
