import random
import ./model { board }
import ./points { point_at }
import ./samples

test "two separate eyes are life, even with a black stone inside one" {
  expect eyes(board(".OX.OX OOOOOX XXXXXX"), point_at(1, 0)) == [Points.of([0]), Points.of([2, 3])]
}

test "one large eye isn't life" {
  expect eyes(samples.stones(samples.three_in_a_row).board(), point_at(3, 0)) is none
}

test "a false eye doesn't count" {
  expect eyes(board(".O.OX OOOXX XXXX"), point_at(1, 0)) is none
}

test "two groups can share their eyes" {
  expect eyes(board(".OOX O.OX OOXX XXX"), point_at(1, 0)) == [Points.of([0]), Points.of([9])]
}

test "three points in a row live only by the middle one" {
  grid = samples.stones(samples.three_in_a_row)
  fight = Fight(grid.room(), point_at(3, 0))
  expect fight.moves.filter(move => lives_with(fight, grid.board(), move, 3)) == [:stone(1)]
}

test "four points in a row can afford a pass, which takes a move longer" {
  grid = model.grid("....OX OOOOOX XXXXXX")
  fight = Fight(grid.room(), point_at(4, 0))
  expect lives_with(fight, grid.board(), :pass, 2) and not lives_with(fight, grid.board(), :pass, 1)
}

test "taking a ko is never White's way to live, even with two eyes already" {
  start = board(".O.O OOOO XX .X XO O")
  fight = Fight(Points {}.complement(), point_at(1, 0))
  expect start.play(:white, :stone(point_at(0, 3))) is not none
  expect lives_with(fight, start, :pass, 1)
  expect not lives_with(fight, start, :stone(point_at(0, 3)), 1)
}

test "a group has its eyes exactly when no run of black moves captures it" {
  var rng = random.new(1), alive_count = 0
  for _ in 0..2000 {
    (grid, room) = model.random_corner(edit rng, 18)
    target = grid.points('O').first() else continue
    is_alive = eyes(grid.board(), target) is not none
    expect is_alive == model.game(room, target).is_safe_forever(grid)
    if is_alive { alive_count += 1 }
  }

  expect alive_count >= 20
}
