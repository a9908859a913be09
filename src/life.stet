// How White escapes for good, by making two eyes.
import ./board { Board, Move }
import ./points { Point, Points }
import ./search { Fight, play_barring }

// Whether Black would have to fill the whole area to take away this group's liberties there.
fn is_eye_of(board: Board, area: Points, group: Points) -> Bool {
  area.overlaps(group.neighbors()) and area.among(board.empty()).is_within(group.neighbors())
}

// Returns the eyes that keep the white group at `target` alive even if White never moves again, or
// none if they wouldn't. This is Benson's algorithm: drop each group that has fewer than two eyes,
// and each area that a dropped group borders, until there's nothing more to drop.
pub fn eyes(board: Board, target: Point) -> List<Points>? {
  var groups = board.white.groups(), areas = board.white.complement().groups()
  while groups.find_where(group => areas.count(area => is_eye_of(board, area, group)) < 2)
      is some(at) {
    weak = groups.swap_remove(at)
    areas.retain(area => not area.overlaps(weak.neighbors()))
  }

  if not groups.any(group => group.has(target)) { return none }
  areas.filter(area => groups.any(group => is_eye_of(board, area, group)))
}

// Whether this white move forces two eyes within `limit` white moves, without taking a ko.
pub fn lives_with(fight: Fight, board: Board, move: Move, limit: Int) -> Bool {
  after = play_barring(:white, board, :white, move) else return false
  if eyes(after, fight.target) is not none { return true }

  limit > 1 and fight.moves.all(attack => {
    next = after.play(:black, attack) else return true
    not fight.is_won(next) and can_live(fight, next, limit - 1)
  })
}

pub fn can_live(fight: Fight, board: Board, limit: Int) -> Bool {
  limit > 0 and fight.moves.any(move => lives_with(fight, board, move, limit))
}

// The fewest white moves that force two eyes, unless that's more than `limit`.
pub fn moves_to_live(fight: Fight, board: Board, limit: Int) -> Int? {
  for count in 1..=limit {
    if can_live(fight, board, count) { return count }
  }

  none
}
