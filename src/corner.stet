// Random arrangements of stones inside a black wall.
import random { Rng }
import ./board { Board }
import ./points { Points, point_at }
import ./search { Fight }

// These only shape the random corners. A room and its wall have to fit in the largest position, so
// that a problem can be drawn, and read back from text.
const max_room_width = 5
const max_room_height = 4

// The points inside the wall, and the wall itself, which is one solid group.
data Enclosure { room: Points, wall: Points }

// Makes a room whose rows stay the same or get shorter, going down from the edge.
fn enclose(edit rng: Rng) -> Enclosure {
  var room = Points {}, covered = Points {}, width = rng.between(3, max_room_width)
  for row in 0..rng.between(2, max_room_height) {
    for column in 0..width {
      room = room.plus(Points.only(point_at(column, row)))
      covered = covered.plus(Points.only(point_at(column + 1, row + 1)))
    }

    if rng.chance(0.4) { width = rng.between(2, width) }
  }

  Enclosure { room, wall: covered.plus(room.neighbors()).minus(room) }
}

pub data Corner { fight: Fight, board: Board }

// Scatters stones in a room. Returns none for an arrangement that isn't worth searching.
pub fn arrange(edit rng: Rng) -> Corner? {
  Enclosure { room, wall } = enclose(edit rng)
  var board = Board { black: wall, white: Points {} }
  for point in room.list() {
    // As in a real game, White lines the wall, and has its eye space toward the corner.
    (white_percent, black_percent) = if wall.neighbors().has(point) { (74, 8) } else { (30, 20) }
    roll = rng.below(100)
    if roll < white_percent {
      board.white = board.white.plus(Points.only(point))
    } else if roll < white_percent + black_percent {
      board.black = board.black.plus(Points.only(point))
    }
  }

  if board.empty().among(room).count() is not 3..=6 or not board.is_legal() { return none }

  // The stones to capture needn't be White's main group. They may be hoping to connect to it.
  marked = try rng.choice(board.white.groups().filter(group => group.count() >= 2))
  Corner { fight: Fight(room, try marked.first()), board }
}
