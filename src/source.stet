// Where a sheet's problems came from, as its foot gives it.
import crc
import shlex
import ./exercise { Exercise }
import ./position { Position }
import ./recipe { Recipe }

pub type Source = seeded(Recipe) | file(name: Text)

// Tells a file's problems from any others that it may hold later. Printed handouts carry this
// number, so the way that it's worked out can never change.
pub fn check_of(exercises: [Exercise]) -> Int {
  var bytes = List<u8>()
  for exercise in exercises {
    Position { board, marked, .. } = Position.of(exercise)
    for stones in [board.black, board.white, marked] { bytes.put_le64(stones.bits) }
  }

  crc.crc32(0, bytes) % 1_000_000
}

// The options that make these exercises again, as a teacher would type them.
pub fn Source.options(self, exercises: [Exercise]) -> Text {
  match self {
    :seeded(recipe) => recipe.options()
    :file(name) => "--from {shlex.quote(name)} --check {check_of(exercises).zero_pad(6)}"
  }
}
