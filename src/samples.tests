// The positions, files and searches that the tests share. A picture is a position as a teacher
// writes it, but with spaces between its rows.
import ./compose { Effort }
import ./exercise { Exercise }
import ./model { Grid }
import ./problem { Problem }
import ./search { Fight }

// Black plays in the middle, and gives up three stones to capture in four moves.
pub const three_in_a_row = "...TX TTTTX XXXXX"
pub const three_in_a_column = ".TX .TX .TX TTX XXX"
pub const bent_three = "..TX .TTX TTXX XXX"
pub const in_atari = "TT.X XXXX"
pub const five_moves = "...T.X TTTTXX XXXXX"

// This is the second of `three_weeks`, with the other white group marked.
pub const other_marks = "OO.TX XXXXX"

// This has several starts, so it's no problem.
pub const square_four = "..TX ..TX TTTX XXXX"

// The marked stones have to be captured before they join White's main group.
pub fn snapback() -> Exercise { exercise(".O..OX XOOOOX ..OOOX TTXXXX XXX", 2) }

// A picture's stones, without their marks.
pub fn stones(picture: Str) -> Grid { model.grid(picture.replace("T", "O")) }

pub fn problem(picture: Str, limit: Int) -> Problem? {
  target = model.grid(picture).points('T').first() else panic("the sample has marked stones")
  grid = stones(picture)
  Problem.of(Fight(grid.room(), target), grid.board(), limit)
}

pub fn exercise(picture: Str, limit: Int) -> Exercise {
  found = problem(picture, limit) else panic("the sample is a problem")
  Exercise.of(found) else panic("the sample has answers")
}

// A picture as it stands in a file, with each row on a line.
pub fn rows_of(picture: Str) -> Text { "{picture.replace(" ", "\n")}\n" }

// A file of these positions, with a blank line between each two.
pub fn file_of(pictures: [Str]) -> Text { pictures.map(picture => rows_of(picture)).join("\n") }

// What `--seed 7 --count 3 --text` gives.
pub const seed_seven: Text = "# 1. Capture in 2 moves\n.O.OOX\nXOOOOX\n..OOXX\nTTXXX.\nXXX...\n\n"
  + "# 2. Capture in 3 moves\nOO.OX\nO..OX\n.TTXX\nXTXX.\nXXXX.\n\n"
  + "# 3. Capture in 4 moves\n.TTX\n..TX\n.TTX\nXXXX\n\n"

// A teacher's own problems.
pub const book: Text = "# from the club's book, page 12\n{rows_of(three_in_a_row)}\n"
  + "# an easy one\n{file_of([in_atari, bent_three, five_moves])}\n"

// Files of used problems.
pub const spring: Text = "# week 1\n{file_of([three_in_a_row, bent_three])}\n"

pub const three_weeks: Text = "# week 1\n.TX\n.TX\n.TX\nTTX\nXXX\n\n# week 2\nTT.OX\nXXXXX\n\n"
  + "# week 3, the first one again\n...TXX\nTTTTXX\nXXXXX\n"

// These settle for the best of a few corners, so that a test can try many sheets. With the shorter
// one, the problems are more varied than a real sheet's.
pub const short_search = Effort { corners_per_batch: 2000, max_batches: 20 }
pub const shorter_search = Effort { ..short_search, max_batches: 5 }
