import random
import ./model
import ./points { point_at }
import ./samples

fn winning_starts(picture: Str, target: Point, limit: Int, barred: Color) -> List<Move> {
  grid = samples.stones(picture)
  fight = Fight(grid.room(), target)
  fight.moves.filter(move => fight.wins_with(grid.board(), move, limit, barred))
}

test "three points in a row fall to the middle one, in four moves and no fewer" {
  picture = samples.three_in_a_row
  barred = each(Color.all)
  expect winning_starts(picture, point_at(3, 0), 4, barred) == [:stone(point_at(1, 0))]
  expect winning_starts(picture, point_at(3, 0), 3, barred).is_empty()
}

test "a group with two eyes can't be captured, since White may pass" {
  expect winning_starts(".O.OX OOOOX XXXXX", point_at(1, 0), 6, each(Color.all)).is_empty()
}

test "Black may pass with a move to spare" {
  expect winning_starts(".OX OOX XXX", point_at(1, 0), 2, each(Color.all)) == [:stone(0), :pass]
}

test "a capture that needs a ko only works for the side that may take it" {
  // Black has to take the stone in the corner, which White could take back.
  picture = "O.OX XOOX .OXX OOX XXX"
  expect winning_starts(picture, point_at(1, 1), 2, barred: :white).has(:stone(point_at(1, 0)))
  expect winning_starts(picture, point_at(1, 1), 2, barred: :black).is_empty()
}

test "ordinary go lies between the two ways to bar a ko" (seed: u32) {
  var rng = random.new(seed)
  (grid, room) = model.random_corner(edit rng, 9)
  target = grid.points('O').first() else return
  fight = Fight(room, target)
  limit = rng.between(1, 3)
  expected = model.game(room, target).winning_starts(grid, limit)
  for move in fight.moves {
    wins = expected.has(if move is :stone(point) { point } else { none })
    if fight.wins_with(grid.board(), move, limit, barred: :black) { expect wins }
    if wins {
      expect fight.wins_with(grid.board(), move, limit, barred: :white)
    }
  }
}
