import ./model
import ./samples

test "a problem is written in the smallest rectangle that holds its stones" {
  exercises = [samples.snapback(), samples.exercise(".TX TTX XXX", 1)]
  expect write(exercises) == """
    # 1. Capture in 2 moves
    .O..OX
    XOOOOX
    ..OOOX
    TTXXXX
    XXX...

    # 2. Capture in 1 move
    .TX
    TTX
    XXX


    """
}

const atari_position = Position {
  board: samples.stones(samples.in_atari).board(),
  marked: Points.of([0, 1]),
}

test "what's written reads back" {
  exercises = [samples.snapback(), samples.exercise(samples.three_in_a_row, 4)]
  expect read(write(exercises)) == exercises.map(exercise => Position.of(exercise))
}

test "spaces, line ends, comments and spare dots make no difference" {
  file = each(
    "TT.X\nXXXX",
    "\n\n T T . X \r\nXX XX\r\r\n  \r\n\n",
    "# one\nTT.X\n  # a comment isn't a blank line\nXXXX\n\n# TTX\n",
    "TT.X............\nXXXX\n{".\n".repeat(12)}",
  )

  expect read(file) == [atari_position]
}

test "a comment may hold any bytes" {
  expect read(concat(["#", [u8(0xe9), 0, '\t'], "\nTT.X\nXXXX"])) == [atari_position]
}

const unusual_line_ends = ["\u{b}", "\u{c}", "\u{85}", "\u{2028}", "\u{2029}"]

test "a comment may hold another kind of line end, unless a row follows it" {
  end = each(unusual_line_ends)
  expect read("# one{end}Two words{end}\nTT.X\nXXXX") == [atari_position]
  expect read("\n# one{end}T T . X\nXXXX") fails WrongLineEnd { line_number: 2 }
}

test "a blank line parts two positions, and a row of dots doesn't" {
  expect read("TT.X\nXXXX\n \r\nTT.X\nXXXX") == [atari_position, atari_position]
  expect read("O\n.\nX") == [Position { board: model.board("O . X") }]
  expect read(".") == [Position {}]
}

test "a position is too large if it has a stone beyond column f or row 5" {
  (column, row, stone) = (each(0..11), each(0..11), each("X", "O", "T"))
  [position] = read("{".\n".repeat(row)}{".".repeat(column)}{stone}") else panic("there's one")
  expect position.is_too_large == (column > 5 or row > 4)
}

test "a file may have no position" { expect read(each("", " \r\n\n", "# TT.X\n# XXXX\n")) == [] }

test "the first line with any other character is named" {
  wrong = each("x", "\t", "#", "0", "é", "\u{fefe}")
  expect read("# one\r\nTT.X\n\n.........{wrong}\nW") fails WrongCharacter { line_number: 4 }
}

test "any bytes are read or refused" (file: List<u8>) {
  positions = read(file) catch _ { return }
  expect positions.is_empty() == file.replace("\r", "\n").split('\n').all(line => {
    line.replace("\u{feff}", " ").first_where(symbol => symbol != ' ') is none | some('#')
  })
}

table LineEnd | text: Str {
  feed        | "\n"
  windows     | "\r\n"
  doubled     | "\r\r\n"
  old_mac     | "\r"
}

table Piece | lines: Str {
  atari     | "TT.X/XXXX/"
  annotated | "TT.X/# a note/XXXX/ "
  column    | "O/./X/"
  heading   | "# 1. TTX"
  gap       | ""
}

table position_in(piece: Piece) -> Position? {
  :atari or :annotated => atari_position
  :column              => Position { board: model.board("O . X") }
  :heading or :gap     => none
}

test "every position is read, and every line is counted, however the lines end" (
  pieces: List<Piece>,
  ends: [LineEnd; 7],
) {
  lines = pieces.flat_map(piece => piece.lines.split('/').list())
  var file = ""
  for index, line in lines {
    end = ends[index % ends.size]

    // With nothing between them, these two ends would be one.
    if line.is_empty() and file.ends_with("\r") and end != :old_mac { file.add(" ") }
    file.add("{line}{end.text}")
  }

  expect read(file) == pieces.filter_map(position_in)
  expect read("{file}W") fails WrongCharacter { line_number: lines.size + 1 }
}

test "with any of Unicode's line ends, every position is read or the file is refused" (
  pieces: List<Piece>,
  are_unusual: [Bool; 7],
) {
  unusual = each(unusual_line_ends)
  var file = ""
  for index, line in pieces.flat_map(piece => piece.lines.split('/').list()) {
    file.add("{line}{if are_unusual[index % are_unusual.size] { unusual } else { "\n" }}")
  }

  positions = read(file) catch _ {
    expect file.contains(unusual)
    return
  }

  expect positions == pieces.filter_map(position_in)
}

// The last two make a byte-order mark only if nothing stands between them.
table Scrap  | bytes: [u8] {
  stones     | "TX"
  dot        | "."
  hash       | "#"
  feed       | "\n"
  old_mac    | "\r"
  mark_start | [0xef]
  mark_end   | [0xbb, 0xbf]
}

type Outcome = positions(List<Position>) | wrong_line(Int)

fn outcome(file: [u8]) -> Outcome {
  :positions(read(file) catch WrongCharacter(e) { return :wrong_line(e.line_number) })
}

test "a byte-order mark is read as a space would be, wherever it stands" (scraps: List<Scrap>) {
  parts = scraps.map(scrap => copy scrap.bytes)
  expect outcome(parts.join("\u{feff}")) == outcome(parts.join(" "))
  for at in 0..=parts.size {
    (before, after) = (parts[..at].join(""), parts[at..].join(""))
    expect outcome(concat([before, "\u{feff}", after])) == outcome(concat([before, " ", after]))
  }
}
