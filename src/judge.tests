import random
import ./model
import ./position
import ./referee
import ./samples { three_in_a_column, three_in_a_row }
import ./sheet
import ./source { Files, Source }
import ./teacher

fn written(picture: Str) -> Position { position.read(samples.rows_of(picture))[0] }

fn fault_in(picture: Str) -> Text {
  given = written(picture)
  _ = fight_in(given) catch fault { return fault.words() }
  ""
}

test fault_in {
  "....TTX TTTTTTX XXXXXXX"          => "too large"
  ".TX .TX .TX .TX TTX XXX"          => "too large"
  "TTX XXX"                          => "a group has no liberty"
  "XT.TX TTTTX XXXXX"                => "a group has no liberty"
  "."                                => "mark one whole group"
  "...OX OOOOX XXXXX"                => "mark one whole group"
  "...TX TTOOX XXXXX"                => "mark one whole group"
  "T.TX XXXX"                        => "mark one whole group"
  "T"                                => "unsafe wall"
  "...TX TTTTX XXXX"                 => "unsafe wall"  // It's in two parts.
  "...TX TTTT XXXXX"                 => "unsafe wall"  // It has a gap.
  "T.X XXX"                          => "unsafe wall"  // It has five liberties.
  "TT.X XXXX . X"                    => "unsafe wall"  // There's a black stone outside.
  "TT.X XXXXO"                       => "unsafe wall"  // There's a white one.
  "TT.X XXXX"                        => ""
  "...TX ...TX ...TX TTTTX XXXXX"    => "too open"
  "...TX ...TX ..TTX TTTTX XXXXX"    => ""
  "...TX ...TX ..TTXX TTTX.X XXXXXX" => "too open"  // The ninth point is a pocket in the wall.
}

test "the room has the pockets in the wall, but not the stones that are joined to it" {
  expect fight_in(written(".TX.X XTXXX XXX")).room == model.board("OO.O .O").white
}

fn judged(pictures: [Text]) -> List<Text> {
  verdicts_on(pictures.map(picture => written(picture))).map(verdict => verdict.words())
}

fn judged_alone(picture: Str) -> Text { judged([picture])[0] }

test judged_alone {
  "...TX TTTTX XXXXX"                  => "Capture in 4 moves, starting at b1"
  ".TXX O..X OOOX XXXX"                => "Capture in 3 moves, starting at c2"
  "OOO.TX ....TX .OO.XX OXXXX XX"      => "Capture in 5 moves, starting at d2"
  "TT.X XXXX"                          => "Capture in 1 move, starting at c1"
  "X..XTX XXXTTX TTTT.X XXXXXX"        => "Capture in 1 move, starting at e3"
  ".T.OOX TT.OXX ....OX OOOO.X XXXXXX" => "no capture"
  "....TX TTTTTX XXXXXX"               => "no capture"
  "...TX .TTTX TTXXX XXX"              => "depends on a ko"
  "..TX ..TX TTTX XXXX"                => "several starts: a2 b1 b2"
  "X.XTX ...TX TTTTX XXXXX"            => "no escape after a2 b1"
  ".TX.X TTXXX XXX"                    => "no escape after d1"  // A stone in a pocket of the wall is a try too.
  "O.O.X XOOXX .O.X TXXX XX"           => "depends on a ko"  // The wrong try at b1 takes one.
  ".O.TX ..XTX .TTTX OXXXX XX"         => "depends on a ko"  // So does Black's best move after a try.
}

test "a repeat names the first problem like it, even mirrored or in another wall" {
  expect judged([three_in_a_row, three_in_a_column, "...TX TTTTX XXXXX XXX"])
    == ["Capture in 4 moves, starting at b1", "same as 1", "same as 1"]
}

test "only a faultless problem is repeated, and any other fault comes first" {
  (sound, with_pocket) = (".TX TTX XXX", ".TX.X TTXXX XXX")
  expect judged([with_pocket, sound, with_pocket, sound]) == [
    "no escape after d1",
    "Capture in 1 move, starting at a1",
    "no escape after d1",
    "same as 2",
  ]
}

test "a repeat is no fault when positions are judged separately, but all else is" {
  pictures = [".TX TTX XXX", ".TX.X TTXXX XXX", ".TX TTX XXX"]
  expect separate_verdicts_on(pictures.map(picture => written(picture))).map(found => found.words())
    == [
      "Capture in 1 move, starting at a1",
      "no escape after d1",
      "Capture in 1 move, starting at a1",
    ]
}

test "a ko is no fault if another answer that's as quick avoids it" {
  exercise = exercise_in(written(".OO.TX O...TX X.XOXX OOOOX XXXXX"))
  expect exercise.refutations.any(line => line.turns.size == 6)

  // Seeded sheets have always left such a position out, so they still have to.
  expect Exercise.of(exercise.problem) is none
}

// Returns the verdict, once the referee has agreed with it and a teacher has checked any sheet.
fn checked_verdict(picture: Str) -> Verdict {
  verdict = verdict_on(written(picture), earlier: [])
  expect (picture, verdict.words()) == (picture, referee.words_on(picture))
  if verdict is :faultless(exercise) {
    svg = sheet.draw([exercise], Source { files: Files { from: "club.txt" } }, none)
    expect teacher.check(svg, is_seeded: false).limits == [exercise.problem.limit]
  }

  verdict
}

test "the referee agrees with every kind of verdict" {
  set_time_limit(120s)
  var rng = random.new(1), kinds = Map<Text, Int>()
  for _ in 0..4000 {
    kinds.increment(checked_verdict(referee.random_position(edit rng)).words().first_bytes(8))
  }

  // Eight letters tell nine faults apart, and a problem from them all.
  expect kinds.size == 10 and kinds.all((_, count) => count >= 5)
}

test "the referee agrees about the kos in answers, which are too rare to come by chance" {
  set_time_limit(120s)
  (picture, is_fault) = each(
    ("O.O.X XOOXX .O.X TXXX XX", true),
    (".O.TX ..XTX .TTTX OXXXX XX", true),
    ("O..O.X ..OO.X TTXXXX XXX", true),
    (".OO.TX O...TX X.XOXX OOOOX XXXXX", false),
  )

  expect (checked_verdict(picture) is :faulty(:ko_in_answer)) == is_fault
}

test "the referee agrees about any position" (seed: u32) {
  set_time_limit(120s)
  var rng = random.new(seed)
  _ = checked_verdict(referee.random_position(edit rng))
}

test "White passes in a solution rather than rely on taking a ko later" {
  picture = each(".TTTTX XTTTTX O.TT.X OOX.OX XXXXXX", ".TXOX .T..X TTTTX XXXXX")
  expect checked_verdict(picture) is :faultless(exercise)
    and exercise.solution.turns.any(turn => turn.move is :pass)
}
