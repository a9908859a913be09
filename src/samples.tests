// Well-known positions for the tests.
import ./exercise { Exercise }
import ./model
import ./points { Point }
import ./problem { Problem }
import ./search { Fight }

// Black plays in the middle, and gives up three stones to capture in four moves.
pub const three_in_a_row = "...OX OOOOX XXXXX"

// The stones to capture are the largest white group, unless a target is given.
pub fn problem(picture: Str, limit: Int, target: Point? = none) -> Problem? {
  grid = model.grid(picture)
  largest = try grid.points('O').groups().max_by(group => group.count())
  Problem.of(Fight(grid.room(), try (target else largest.first())), grid.board(), limit)
}

pub fn exercise(picture: Str, limit: Int, target: Point? = none) -> Exercise {
  found = problem(picture, limit, target) else panic("the sample is a problem")
  Exercise.of(found) else panic("the sample has answers")
}

// The two stones at the bottom left are the ones to capture, before they join White's main group.
pub fn snapback() -> Exercise { exercise(".O..OX XOOOOX ..OOOX OOXXXX XXX", 2, target: 24) }
