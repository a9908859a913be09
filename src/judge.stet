// Turns a teacher's positions into exercises, or says what's wrong with them.
import ./fault { Fault }
import ./position { Position }
import ./search { Fight }
import ./wall

const max_empty_points = 8

// The fight for the marked stones, if they're shut in a corner that's small enough to search.
fn fight_in(position: Position) -> Fight {
  Position { board, marked, is_too_large } = position
  if is_too_large { fail Fault.too_large }
  if not board.is_legal() { fail Fault.no_liberty }

  target = marked.first() else fail Fault.wrong_marks
  fight = Fight(wall.room_in(board), target)
  if fight.group(board) != marked { fail Fault.wrong_marks }
  if not wall.is_secure(fight.room, board) { fail Fault.unsafe_wall }
  if board.empty().among(fight.room).count() > max_empty_points { fail Fault.too_open }
  fight
}
