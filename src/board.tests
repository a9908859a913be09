import random
import ./model { board }
import ./points { point_at }

fn at(column: points.Coordinate, row: points.Coordinate) -> Move { :stone(point_at(column, row)) }

test "a group is removed when its last liberty is filled, and no sooner" {
  expect board("OO. X..").play(:black, at(2, 0)) == board("OOX X..")
  expect board("OOX X..").play(:black, at(1, 1)) == board("..X XX.")
}

test "one stone can capture two groups, on a point where it had no liberty" {
  expect board(".OX OX. X..").play(:black, at(0, 0)) == board("X.X .X. X..")
}

test "suicide and taken points are refused" {
  expect board(".O O.").play(:black, at(0, 0)) is none
  expect board("X.O OO.").play(:black, at(1, 0)) is none
  expect board("XO").play(each(Color.all), at(each(0, 1), 0)) is none
}

test "a ko is told from a snapback" {
  ko = board("O.O XO.")
  expect ko.play(:black, at(1, 0)) is some(after) and takes_ko(ko, :black, after)

  snapback = board("X.OX OOOX XXXX")
  expect snapback.play(:white, at(1, 0)) is some(taken) and not takes_ko(snapback, :white, taken)
}

test "a board isn't legal with a smothered group, or two stones on a point" {
  expect not board("OX X.").is_legal()
  expect not board("XO O.").is_legal()
  expect not Board { black: Points.only(0), white: Points.only(0) }.is_legal()
}

test "a long random game goes as it does in the model" (seed: u32) {
  var rng = random.new(seed), expected = model.grid(""), actual = board("")
  for _ in 0..200 {
    point = rng.below(64)
    (color, stone) = if rng.chance(0.5) { (Color.black, u8('X')) } else { (Color.white, u8('O')) }
    next = expected.play(stone, point)
    expect actual.play(color, :stone(point)) == next?.board()
    expected = next else continue
    actual = expected.board()
  }

  expect actual.is_legal() and expected.is_legal()
}
