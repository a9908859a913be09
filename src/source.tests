import ./samples

fn foot_for(name: Str) -> Text {
  Source { files: Files { from: name } }.options([samples.snapback()])
}

// If these change, every handout that was printed from a file is refused. They were worked out by
// another program.
test "the six digits are as ever, and follow the stones and the order" {
  long = samples.exercise(samples.three_in_a_row, 4)
  short = samples.exercise(samples.in_atari, 1)
  expect check_of([long]) == 734174 and check_of([samples.snapback()]) == 564519
  expect check_of([short, long]) == 819565
  expect Source { files: Files { from: "a" } }.options([long, short]) == "--from a --check 019122"
  expect check_of([samples.exercise(samples.three_in_a_column, 4)]) == 324442
  expect check_of([samples.exercise("...TX TTTTX XXXXX XXX", 4)]) == 164102
}

test foot_for {
  "week3.txt"            => "--from week3.txt --check 564519"
  "./club/../week-3.txt" => "--from ./club/../week-3.txt --check 564519"
  "week 3.txt"           => "--from 'week 3.txt' --check 564519"
  "Übung.txt"            => "--from Übung.txt --check 564519"
  "Kim's $5"             => `--from 'Kim'\''s $5' --check 564519`
  "-x.txt"               => "--from=-x.txt --check 564519"
  "a   b"                => "--from 'a '' '' b' --check 564519"
  "a\t'b"                => `--from $'a\011\047b' --check 564519`
}

test "a file to avoid is named, and brings the six digits even to a seeded sheet" {
  recipe = Recipe { seed: 7, count: 1, moves: 2 }
  (source, foot) = each(
    (Source { recipe }, "--seed 7 --count 1 --moves 2"),
    (
      Source { recipe, files: Files { avoid: "used.txt" } },
      "--seed 7 --count 1 --moves 2 --avoid used.txt --check 564519",
    ),
    (
      Source { files: Files { from: "a b", avoid: "-c d" } },
      "--from 'a b' --avoid='-c d' --check 564519",
    ),
  )

  expect source.options([samples.snapback()]) == foot
}
