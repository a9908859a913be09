// Well-known positions for the tests. In each, the stones to capture are the largest white group.
import ./exercise { Exercise }
import ./model
import ./problem { Problem }
import ./search { Fight }

// Black plays in the middle, and gives up three stones to capture in four moves.
pub const three_in_a_row = "...OX OOOOX XXXXX"

pub fn problem(picture: Str, limit: Int) -> Problem? {
  grid = model.grid(picture)
  marked = try grid.points('O').groups().max_by(group => group.count())
  Problem.of(Fight(grid.room(), try marked.first()), grid.board(), limit)
}

pub fn exercise(picture: Str, limit: Int) -> Exercise {
  found = problem(picture, limit) else panic("the sample is a problem")
  Exercise.of(found) else panic("the sample has answers")
}
