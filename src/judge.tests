import ./model
import ./position

// Reads rows that are parted by spaces.
fn written(picture: Str) -> Position { position.read(picture.replace(" ", "\n"))[0] }

fn fault_in(picture: Str) -> Text {
  given = written(picture)
  _ = fight_in(given) catch fault { return fault.words() }
  ""
}

test fault_in {
  "....TTX TTTTTTX XXXXXXX"          => "too large"
  ".TX .TX .TX .TX TTX XXX"          => "too large"
  "TTX XXX"                          => "a group has no liberty"
  "XT.TX TTTTX XXXXX"                => "a group has no liberty"
  "."                                => "mark one whole group"
  "...OX OOOOX XXXXX"                => "mark one whole group"
  "...TX TTOOX XXXXX"                => "mark one whole group"
  "T.TX XXXX"                        => "mark one whole group"
  "T"                                => "unsafe wall"
  "...TX TTTTX XXXX"                 => "unsafe wall"  // It's in two parts.
  "...TX TTTT XXXXX"                 => "unsafe wall"  // It has a gap.
  "T.X XXX"                          => "unsafe wall"  // It has five liberties.
  "TT.X XXXX . X"                    => "unsafe wall"  // There's a black stone outside.
  "TT.X XXXXO"                       => "unsafe wall"  // There's a white one.
  "TT.X XXXX"                        => ""
  "...TX ...TX ...TX TTTTX XXXXX"    => "too open"
  "...TX ...TX ..TTX TTTTX XXXXX"    => ""
  "...TX ...TX ..TTXX TTTX.X XXXXXX" => "too open"  // The ninth point is a pocket in the wall.
}

test "the room has the pockets in the wall, but not the stones that are joined to it" {
  expect fight_in(written(".TX.X XTXXX XXX")).room == model.board("OO.O .O").white
}
