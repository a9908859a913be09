import random
import ./model
import ./points { point_at }
import ./samples { problem, three_in_a_row }

test "a position is a problem only at its exact length" {
  expect problem(three_in_a_row, 4)?.key == point_at(1, 0)
  expect problem(three_in_a_row, each(1, 3, 5)) is none
}

test "a position with two winning starts is left out" {
  expect problem("..TX TTTX XXXX", each(1..=4)) is none
}

test "a position that turns on a ko is left out" {
  expect problem("O.TX XTTX .TXX TTX XXX", each(1..=4)) is none
}

test "a position with a group that should have been removed is left out" {
  expect problem("XT.TX TTTTX XXXXX", 1) is none
}

test "a position is left out if its wall isn't secure" {
  grid = samples.stones(three_in_a_row)
  room = grid.room()
  expect Problem.of(Fight(room, 3), grid.board(), 4) is not none
  expect Problem.of(Fight(room, 3), model.board("...OXO OOOOXO XXXXXO"), 4) is none
}

test "in ordinary go, the key is the only start that wins" {
  var rng = random.new(2), problem_count = 0
  limit = each(1..=3)
  for _ in 0..300 {
    (grid, room) = model.random_corner(edit rng, 9)
    target = grid.points('O').first() else continue
    found = Problem.of(Fight(room, target), grid.board(), limit) else continue
    expect model.game(room, target).winning_starts(grid, limit) == [found.key]
    problem_count += 1
  }

  expect problem_count >= 5
}
